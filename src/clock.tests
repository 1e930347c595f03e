// A close that's under way while the machine's clock is moved.
import random
import server/scenarios { kill, move_clock, set_disk_fault, start, wait }
import ./scenes {
  accountant, earned_by_month, schedule_rows, sell, start_close, upload, with_server,
}

with scenarios

// Leaves January's close partway through, on a slow disk.
fn begin_close(contract_count: Int) {
  _ = upload("washers", "2026-01-01", [250_000, 500_000, 1_000_000])
  for number in 1..=contract_count {
    _ = sell("W-{number.zero_pad(3)}", "washers", 1000, "2026-01-01")
  }

  set_disk_fault(:slow(200ms))
  expect start_close("2026-01").status() == 202
  wait(500ms)
  expect earned_by_month("W-001") == `{"2026-01":250}`
  expect earned_by_month("W-{contract_count.zero_pad(3)}") == `{}`
}

fn expect_closed(contract_count: Int) {
  january = accountant().get("/months/2026-01")
  expect january.text_at("status") == "closed"
  expect january.int_at("totals.contracts") == contract_count
  expect january.int_at("totals.earned_cents") == contract_count * 250
  expect january.int_at("totals.refunded_cents") == 0
  expect schedule_rows("2026-01").size == contract_count
}

test "a close goes on after a restart with the clock 8 hours earlier" {
  with_server(() => {
    begin_close(100)
    kill()
    set_disk_fault(:ok)
    move_clock(-8h)
    start([])
    wait(3s)
    expect_closed(100)
  })
}

test "a close goes on when the clock goes back an hour" {
  with_server(() => {
    begin_close(100)
    move_clock(-1h)
    set_disk_fault(:ok)
    wait(3s)
    expect_closed(100)
  })
}

// From a small correction to a machine that has forgotten the year.
const clock_steps: List<Duration> = [2s, 30s, 2m, 8h, 9000h, 500_000h]

test "a close ends within seconds, wherever the clock goes and whatever else stops it" (seed: u64) {
  set_time_limit(120s)
  with_server(() => {
    var rng = random.new(seed), clock_error = 0s
    begin_close(20)
    for _ in 0..=rng.below(4) {
      has_fault = rng.below(3) == 0
      if has_fault {
        set_disk_fault(:full, optional: true)
        wait(1s)
      }

      restarts = rng.below(2) == 0
      if restarts { kill() }

      step = clock_steps[rng.below(clock_steps.size)]
      next_error = if rng.below(3) == 0 { step } else { -step }
      move_clock(next_error - clock_error)
      clock_error = next_error
      set_disk_fault(:slow(200ms), optional: true)
      if restarts { start([]) }
      wait(300ms)
    }

    set_disk_fault(:ok)
    wait(10s)
    expect_closed(20)
  })
}
