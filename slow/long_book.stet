// Closes every month of the longest curve, with a full batch of the largest size that the built
// server takes. It needs minutes, so the gate doesn't run it:
//
//     stet build
//     export PROGRAM=tmp/main DATA=$(mktemp -d) PORT=8099 URL=http://127.0.0.1:8099
//     stet run slow/long_book.stet
import ../test/support/harness { Api, even_curve, highest_price, longest_curve, stop, try_start }

const api = Api { timeout: 10s }

// The script uses the first of these that the server accepts, which today is 1000. The larger ones
// are here so that if `max_batch_size` is ever raised, it tries the larger batch. One of 10,000
// grows too large to save in the curve's twelfth year, and its close then never ends.
const sizes_to_try: List<Setting> = ["100000", "10000", "5000", "2000", "1000", "500"]

fn main() {
  for setting in sizes_to_try {
    server = try_start(setting) else continue
    batch_size = setting.to_int() else panic("it's a number")
    api.load_largest_contracts(batch_size, "1920-01-01", even_curve(longest_curve))
    var earned = 0
    for age in 0..longest_curve {
      month = "{1920 + age / 12}-{(age % 12 + 1).zero_pad(2)}"

      // A request may be cut off while the store rewrites its journal, and is safe to send again.
      earned += api.close(month, tries: 3000, pause: 10ms, retries_failures: true).earned_cents
    }

    if earned != batch_size * highest_price { panic("the prices weren't earned in full") }
    stop(server, 30s)
    return
  }

  panic("the server didn't start")
}
