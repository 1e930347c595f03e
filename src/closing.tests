import tasks
import server/scenarios { power_loss, set_disk_fault, start, wait }
import ./contract { Contract }
import ./earning { Sale }
import ./samples { curve_of, date, month_of }
import ./scenes {
  accountant, cancel, close, earned_by_month, expect_refusal, get_schedule, remove, schedule_rows,
  sell, start_close, upload, with_server,
}

with scenarios

// Three contracts, which take more than one batch.
fn load_books() {
  _ = upload("fans", "2026-01-01", [250_000, 500_000, 1_000_000])
  for number in 1..=3 { _ = sell("F-{number}", "fans", number * 1000, "2026-01-01") }
  _ = cancel("F-2", "2026-01-20")
}

// `free_ids` are any other January contracts, which cost nothing.
fn expect_january(free_ids: [Text] = []) {
  expect close("2026-01").json_at("totals")
    == "\{\"contracts\":{3 + free_ids.size},\"earned_cents\":1000,\"refunded_cents\":2000}"
  expect schedule_rows("2026-01")
    == free_ids.map(id => "2026-01,{id},fans,0,0,0,0,0") + [
      "2026-01,F-1,fans,1000,250,0,250,750",
      "2026-01,F-2,fans,2000,0,2000,0,0",
      "2026-01,F-3,fans,3000,750,0,750,2250",
    ]
}

// This runs many times, with a crash, a power loss, a full disk or a failed sync at each write.
test "whatever fails during a close, its rerun gives the same figures" {
  with_server(() => {
    load_books()
    simulate(() => {
      _ = start_close("2026-01")
      wait(2s)
    })

    expect_january()
  })
}

test "two requests to close the same month close it once" {
  with_server(() => {
    load_books()
    replies = simulate(only: [], () => tasks.map_index(2, _ => start_close("2026-01")))
    expect replies.all(reply => reply.end is :status(200 | 202))
    expect_january()
  })
}

test "what arrives during an interrupted close waits for the next month" {
  with_server(() => {
    load_books()
    _ = sell("D-1", "fans", 1000, "2026-03-01")
    free_ids = List.filled_by(30, number => "E-{number.zero_pad(2)}")
    for id in free_ids { _ = sell(id, "fans", 0, "2026-01-01") }

    // The slow disk keeps the close among the free contracts, which come first.
    set_disk_fault(:slow(200ms))
    _ = start_close("2026-01")
    expect sell("F-4", "fans", 4000, "2026-01-01").text_at("booked_in") == "2026-02"
    expect cancel("F-3", "2026-01-02").text_at("cancellation.booked_in") == "2026-02"
    expect accountant().get("/months/2026-01").body == `{"month":"2026-01","status":"closing"}`
    expect_refusal(get_schedule("2026-01"), 409, "still_closing")
    expect_refusal(start_close("2026-02"), 409, "still_closing")

    power_loss()
    set_disk_fault(:ok)
    start([])
    expect_january(free_ids)

    _ = close("2026-02")
    expect schedule_rows("2026-02") == [
      "2026-02,F-1,fans,1000,250,0,500,500",
      "2026-02,F-3,fans,3000,-750,3000,0,0",
      "2026-02,F-4,fans,4000,2000,0,2000,2000",
    ]
  })
}

test "a sale that races a close is earned in one month or the next, and only once" {
  with_server(() => {
    load_books()
    (sale, _) = simulate(only: [], () => {
      tasks.all(() => sell("F-0", "fans", 4000, "2026-01-01"), () => start_close("2026-01"))
    })

    for month in ["2026-01", "2026-02"] { _ = close(month) }
    expect earned_by_month("F-0")
      == if sale.text_at("booked_in") == "2026-01" {
        `{"2026-01":1000,"2026-02":1000}`
      } else {
        `{"2026-02":2000}`
      }
  })
}

test "during a close, only the sales that are booked later can be removed" {
  with_server(() => {
    load_books()
    _ = sell("D-1", "fans", 1000, "2026-02-01")
    free_ids = List.filled_by(30, number => "E-{number.zero_pad(2)}")
    for id in free_ids { _ = sell(id, "fans", 0, "2026-01-01") }

    // The slow disk keeps the close among the free contracts, so it hasn't reached F-3.
    set_disk_fault(:slow(200ms))
    _ = start_close("2026-01")
    for id in ["E-00", "F-3"] { expect_refusal(remove(id), 409, "month_closed") }
    _ = sell("F-4", "fans", 4000, "2026-01-01")
    for id in ["D-1", "F-4"] { expect remove(id).status() == 200 }
    expect earned_by_month("F-3") == `{}`

    power_loss()
    set_disk_fault(:ok)
    start([])
    expect_january(free_ids)
    expect close("2026-02").int_at("totals.contracts") == 2
  })
}

test "a sale whose removal races a close is either removed or in the month" {
  with_server(() => {
    load_books()
    _ = sell("E-1", "fans", 0, "2026-01-01")
    (removal, _) =
      simulate(only: [], () => tasks.all(() => remove("E-1"), () => start_close("2026-01")))

    if removal.status() == 200 {
      expect_january()
    } else {
      expect_refusal(removal, 409, "month_closed")
      expect_january(["E-1"])
    }
  })
}

test "a close ends while the day's sales keep coming" {
  with_server(() => {
    load_books()
    set_disk_fault(:slow(10ms))
    _ = start_close("2026-01")
    for number in 100..150 { _ = sell("G-{number}", "fans", 1000, "2027-02-28") }
    expect accountant().get("/months/2026-01").text_at("status") == "closed"
    expect_january()
  })
}

// The first part of an id. The rest counts up, as a seller's serial numbers do.
type Series = a | m | z

fn add_sale(edit state: State, series: Series, sold_on: Str) {
  sale = Sale { price: 1000, sold_on: date(sold_on), curve: curve_of([250_000, 1_000_000]) }
  contract = Contract("fans", sale, date("2026-01-01"), state.booking_month(sale.sold_on))
  state.contracts.insert("{series.name}-{state.contracts.size().zero_pad(6)}", contract)
}

const now = Moment.from_seconds(1_800_000_000)  // in January 2027

type SmallBatch = Size where 1 <= it <= 4
data Arrival { series: Series, is_late: Bool }

test "how many batches a close takes doesn't depend on what's sold meanwhile" (
  sold: List<Series>,
  arrivals: List<Arrival>,
  batch_size: SmallBatch,
) {
  january = month_of("2026-01")
  var state = State {}
  for series in sold + [Series.m] { add_sale(edit state, series, "2026-01-01") }
  count = state.contracts.size()
  begin(edit state, january, now)

  // One more batch may be needed to find that no contract is left.
  for _ in 0..=count.ceil_div(batch_size) {
    for arrival in arrivals.first_items(8) {
      add_sale(
        edit state,
        arrival.series,
        if arrival.is_late { "2026-01-01" } else { "2026-02-01" },
      )
    }

    if state.month_being_closed() is not none { advance(edit state, january, batch_size) }
  }

  expect state.closes.get(january)
    == Close { progress: none, contracts: count, earned: count * 250 }
}
