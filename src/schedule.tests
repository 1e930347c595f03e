import server/scenarios
import ./scenes { cancel, close, get_schedule, remove, schedule_rows, sell, upload, with_server }
import ./washers { sell_first_washer, upload_washers_curve }

with scenarios

const header = "month,contract,line,price_cents,earned_cents,refund_cents,earned_to_date_cents,unearned_cents\r\n"

fn sell_out_of_id_order() {
  upload_washers_curve()
  _ = sell("W-2", "washers", 2000, "2026-01-15")
  _ = sell("W-1", "washers", 1000, "2026-01-01")
}

test "a closed month's schedule is a CSV file with a row for each contract" {
  with_server(() => {
    sell_out_of_id_order()
    expect get_schedule("2026-01").status() == 404
    _ = close("2026-01")

    reply = get_schedule("2026-01")
    expect reply.header("content-type") == "text/csv; charset=utf-8"
    expect reply.header("content-disposition").contains("schedule-2026-01.csv")
    expect reply.body
      == header
        + "2026-01,W-1,washers,1000,100,0,100,900\r\n"
        + "2026-01,W-2,washers,2000,0,0,0,2000\r\n"
  })
}

test "a contract that's fully earned is in no schedule, until a cancellation takes it all back" {
  with_server(() => {
    sell_first_washer()
    for month in 1..=4 { _ = close("2026-0{month}") }
    expect close("2026-05").int_at("totals.contracts") == 0
    may = get_schedule("2026-05")
    expect may.status() == 200 and may.body == header

    expect cancel("W-1", "2026-01-01").json_at("cancellation")
      == `{"date":"2026-01-01","refund_cents":12000,"booked_in":"2026-06"}`
    _ = close("2026-06")
    expect schedule_rows("2026-06") == ["2026-06,W-1,washers,12000,-12000,12000,0,0"]
  })
}

test "a schedule stays the same through later refits, sales and cancellations" {
  with_server(() => {
    sell_out_of_id_order()
    _ = close("2026-01")
    january = schedule_rows("2026-01")

    _ = upload("washers", "2026-02-01", [0, 1_000_000])
    _ = sell("W-0", "washers", 500, "2026-01-01")
    _ = cancel("W-1", "2026-01-20")
    _ = close("2026-02")
    expect schedule_rows("2026-01") == january
    expect schedule_rows("2026-02") == [
      "2026-02,W-0,washers,500,500,0,500,0",
      "2026-02,W-1,washers,1000,-100,1000,0,0",
      "2026-02,W-2,washers,2000,0,0,0,2000",
    ]
  })
}

test "a schedule goes on past whole chunks of later sales, even as they come and go" {
  set_time_limit(120s)
  with_server(() => {
    sell_out_of_id_order()
    for number in 0..2 * contracts_per_chunk {
      _ = sell("W-1.{number.zero_pad(3)}", "washers", 500, "2026-02-01")
    }

    _ = close("2026-01")

    // The first chunk ends with the sale that's removed.
    (rows, _) = tasks.all(
      () => schedule_rows("2026-01"),
      () => {
        expect remove("W-1.{(contracts_per_chunk - 2).zero_pad(3)}").status() == 200
        expect sell("W-3", "washers", 500, "2026-01-01").status() == 201
      },
    )

    expect rows == ["2026-01,W-1,washers,1000,100,0,100,900", "2026-01,W-2,washers,2000,0,0,0,2000"]
  })
}
