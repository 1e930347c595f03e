import tasks
import server/scenarios { anonymous, kill, set_disk_fault, start, wait }
import ./scenes {
  accountant, actuary, amounts_at, cancel, close, curve_body, earned_by_month, expect_refusal,
  get_report, get_report_csv, json_rows, preview, report_rows, sell, seller, start_close, upload,
  with_server,
}
import ./washers { sell_first_washer }

with scenarios

// Each of these sets of books goes on from the one before.
fn sell_in_january() {
  sell_first_washer()
  _ = upload("fridges", "2026-01-01", List.filled_by(20, age => (age + 1) * 50_000))
  _ = sell("F-1", "fridges", 20_000, "2026-01-15")
}

fn close_through_february() {
  sell_in_january()
  for month in ["2026-01", "2026-02"] { _ = close(month) }
}

fn report_late() {
  close_through_february()
  _ = sell("W-2", "washers", 9999, "2026-01-20")
  expect cancel("W-1", "2026-02-10").int_at("cancellation.refund_cents") == 10_800
}

const faster_fridges = [100_000, 300_000, 500_000, 800_000, 1_000_000]

const december_to_february = "first=2025-12&last=2026-02"
const march_to_july = "first=2026-03&last=2026-07"

fn rows_to_february(status: Str) -> List<Text> {
  [
    "2026-01,{status},fridges,0,20000,0,0,20000,12000",
    "2026-01,{status},washers,0,12000,1200,0,10800,10800",
    "2026-02,{status},fridges,20000,0,1000,0,19000,12000",
    "2026-02,{status},washers,10800,0,3600,0,7200,7200",
  ]
}

fn statuses(query: Str) -> List<Text> {
  reply = get_report(query)
  List.filled_by(reply.int_at("months.size"), at => reply.text_at("months.{at}.status"))
}

test "a report has every month asked for, with its lines and their total" {
  with_server(() => {
    sell_in_january()
    expect report_rows(december_to_february) == rows_to_february("forecast")

    reply = get_report(december_to_february)
    expect reply.json_at("months.0")
      == `{"month":"2025-12","status":"forecast","lines":[],"total":{"opening_cents":0,`
        + `"sold_cents":0,"earned_cents":0,"refunded_cents":0,"closing_cents":0,"current_cents":0}}`
    expect reply.json_at("months.1.lines.0")
      == `{"line":"fridges","opening_cents":0,"sold_cents":20000,"earned_cents":0,`
        + `"refunded_cents":0,"closing_cents":20000,"current_cents":12000}`
    expect amounts_at(reply, "months.1.total") == "0,32000,1200,0,30800,22800"
    expect amounts_at(get_report("{december_to_february}&line=washers"), "months.1.total")
      == "0,12000,1200,0,10800,10800"
  })
}

test "the CSV has a header, the report's rows and no totals" {
  with_server(() => {
    header = "month,status,line,opening_cents,sold_cents,earned_cents,refunded_cents,closing_cents,"
      + "current_cents\r\n"
    expect get_report_csv(december_to_february).body == header

    sell_in_january()
    reply = get_report_csv(december_to_february)
    expect reply.header("content-type") == "text/csv; charset=utf-8"
    expect reply.header("content-disposition").contains("rollforward-2025-12-to-2026-02.csv")
    expect reply.body == header + rows_to_february("forecast").join("\r\n") + "\r\n"
  })
}

test "closing a month changes its status, and that of earlier months, but no amount" {
  with_server(() => {
    close_through_february()
    expect report_rows(december_to_february) == rows_to_february("closed")
    expect statuses("first=2025-12&last=2026-03") == ["closed", "closed", "closed", "forecast"]
  })
}

test "a late sale or cancellation counts where it's booked" {
  with_server(() => {
    report_late()
    expect report_rows(december_to_february) == rows_to_february("closed")
    expect report_rows("first=2026-03&last=2026-06&line=washers") == [
      "2026-03,forecast,washers,7200,9999,399,10800,6000,6000",
      "2026-04,forecast,washers,6000,0,4000,0,2000,2000",
      "2026-05,forecast,washers,2000,0,2000,0,0,0",
    ]
  })
}

test "the closes give what was forecast, and a later cancellation takes back what a refit earned" {
  with_server(() => {
    report_late()
    _ = upload("fridges", "2026-04-10", faster_fridges)
    forecast = report_rows(march_to_july)
    for month in 3..=7 { _ = close("2026-0{month}") }
    expect report_rows(march_to_july) == forecast.map(row => row.replace("forecast", "closed"))

    expect cancel("F-1", "2026-07-20").int_at("cancellation.refund_cents") == 14_000
    expect report_rows("first=2026-06&last=2026-09") == [
      "2026-06,closed,fridges,5143,0,5143,0,0,0",
      "2026-08,forecast,fridges,0,0,-14000,14000,0,0",
    ]
  })
}

test "after a slower refit, a cancellation earns at once all that it doesn't refund" {
  with_server(() => {
    sell_first_washer()
    _ = upload("washers", "2026-01-02", List.filled_by(10, age => (age + 1) * 100_000))
    query = "first=2026-06&last=2026-07"
    expect report_rows(query) == [
      "2026-06,forecast,washers,6000,0,1200,0,4800,4800",
      "2026-07,forecast,washers,4800,0,1200,0,3600,3600",
    ]

    expect cancel("W-1", "2026-06-10").int_at("cancellation.refund_cents") == 0
    expect report_rows(query) == ["2026-06,forecast,washers,6000,0,6000,0,0,0"]
  })
}

fn posted_in_march() -> Int {
  ["F-1", "W-1", "W-2"].count(id => earned_by_month(id).contains("2026-03"))
}

fn is_march_closed() -> Bool {
  accountant().get("/months/2026-03").text_at("status") == "closed"
}

test "a month that's being closed is a forecast with its final amounts, even across a restart" {
  with_server(() => {
    report_late()
    _ = upload("fridges", "2026-04-10", faster_fridges)
    kill()
    start(["CLOSE_BATCH=1"])
    set_disk_fault(:slow(200ms))
    _ = start_close("2026-03")

    restart_at = each(1, 2)
    var stages = Set<Int>()
    loop {
      reply = get_report("first=2026-02&last=2026-03")
      expect amounts_at(reply, "months.1.total") == "26200,9999,1399,10800,24000,18000"
      expect reply.text_at("months.0.status") == "closed"
      if is_march_closed() { break }

      expect reply.text_at("months.1.status") == "forecast"
      posted = posted_in_march()
      if posted == restart_at and not stages.has(posted) {
        kill()
        start(["CLOSE_BATCH=1"])
      }

      stages.add(posted)
      wait(50ms)
    }

    expect stages == Set.of([0, 1, 2, 3])
    expect statuses("first=2026-03&last=2026-04") == ["closed", "forecast"]
    expect amounts_at(get_report(march_to_july), "months.0.total")
      == "26200,9999,1399,10800,24000,18000"
  })
}

test "no month is closed until the first close has finished" {
  with_server(() => {
    sell_in_january()
    set_disk_fault(:slow(200ms))
    _ = start_close("2026-01")
    expect statuses(december_to_february) == ["forecast", "forecast", "forecast"]
    _ = close("2026-01")
    expect statuses(december_to_february) == ["closed", "closed", "forecast"]
  })
}

test "lines are in byte order, and one with nothing to show is left out" {
  with_server(() => {
    for line in ["b", "a-1", "a", "B", "9", "10", "unsold", "free"] {
      for effective in ["2026-01-01", "2026-02-01"] { _ = upload(line, effective, [1_000_000]) }
      if line != "unsold" {
        _ = sell(line, line, if line == "free" { 0 } else { 5 }, "2026-01-01")
      }
    }

    expect report_rows(december_to_february)
      == ["10", "9", "B", "a", "a-1", "b"].map(line => "2026-01,forecast,{line},0,5,5,0,0,0")
    expect report_rows("{december_to_february}&line=unsold") == []
  })
}

test "a report covers 1 to 120 months, anywhere in the calendar" {
  with_server(() => {
    expect statuses("first=2026-01&last=2026-01") == ["forecast"]
    sell_in_january()
    for query in ["2026-01&last=2035-12", "0000-01&last=0009-12", "9990-01&last=9999-12"] {
      expect get_report("first={query}").int_at("months.size") == 120
    }
  })
}

test "a bad query is refused, and so is a line that has no curve" {
  with_server(() => {
    sell_in_january()
    for query in [
      "first=2026-01&last=2036-01",
      "first=0000-01&last=9999-12",
      "first=2026-03&last=2026-02",
      "first=2026-13&last=2027-01",
      "first=2026-01&last=2026-02-01",
      "first=&last=2026-01",
      "first=2026-01",
      "last=2026-01",
      "{december_to_february}&line=-washers",
      "{december_to_february}&line=",
    ] {
      expect get_report(query).status() == 400
      expect get_report_csv(query).status() == 400
      expect preview("fridges", "2026-04-10", faster_fridges, query).status() == 400
    }

    for line in ["wahsers", "washer", "Washers"] {
      expect get_report("{december_to_february}&line={line}").status() == 404
      expect get_report_csv("{december_to_february}&line={line}").status() == 404
      expect preview(line, "2026-04-10", faster_fridges, december_to_february).status() == 404
    }
  })
}

test "any team may read a report, and nobody else" {
  with_server(() => {
    path = each("/rollforward", "/rollforward.csv")
    for team in [actuary(), seller()] {
      expect team.get("{path}?{december_to_february}").status() == 200
    }

    expect anonymous().get("{path}?{december_to_february}").status() == 401
  })
}

test "a preview shows what the upload then gives, and changes nothing" {
  with_server(() => {
    report_late()
    set_disk_fault(:full, optional: true)  // A preview has nothing to save.
    reply = preview("fridges", "2026-04-10", faster_fridges, march_to_july)
    set_disk_fault(:ok)

    expect reply.status() == 200
    expect json_rows(reply, "before.months") == [
      "2026-03,forecast,fridges,19000,0,1000,0,18000,12000",
      "2026-04,forecast,fridges,18000,0,1000,0,17000,12000",
      "2026-05,forecast,fridges,17000,0,1000,0,16000,12000",
      "2026-06,forecast,fridges,16000,0,1000,0,15000,12000",
      "2026-07,forecast,fridges,15000,0,1000,0,14000,12000",
    ]
    expect json_rows(reply, "after.months") == [
      "2026-03,forecast,fridges,19000,0,1000,0,18000,12000",
      "2026-04,forecast,fridges,18000,0,5142,0,12858,12858",
      "2026-05,forecast,fridges,12858,0,7715,0,5143,5143",
      "2026-06,forecast,fridges,5143,0,5143,0,0,0",
    ]

    expect actuary().get("/lines/fridges/curves").int_at("curves.size") == 1
    expect get_report("{march_to_july}&line=fridges").body == reply.json_at("before")
    expect upload("fridges", "2026-04-10", faster_fridges).status() == 201
    expect get_report("{march_to_july}&line=fridges").body == reply.json_at("after")
  })
}

test "a previewed curve replaces the one with its date, and leaves the line's others" {
  with_server(() => {
    report_late()
    _ = upload("fridges", "2026-04-10", [1_000_000])
    _ = upload("fridges", "2026-06-01", [0, 0, 0, 0, 0, 1_000_000])
    reply = preview("fridges", "2026-04-10", faster_fridges, "{march_to_july}&line=washers")
    expect json_rows(reply, "before.months")[1..]
      == ["2026-04,forecast,fridges,18000,0,18000,0,0,0"]
    expect json_rows(reply, "after.months")[3..] == [
      "2026-06,forecast,fridges,5143,0,0,0,5143,5143",
      "2026-07,forecast,fridges,5143,0,5143,0,0,0",
    ]

    expect upload("fridges", "2026-04-10", faster_fridges).status() == 200
    expect get_report("{march_to_july}&line=fridges").body == reply.json_at("after")
  })
}

test "a preview is refused as its upload would be" {
  with_server(() => {
    report_late()
    for month in 3..=7 { _ = close("2026-0{month}") }
    query = "first=2026-08&last=2026-12"
    expect_refusal(preview("fridges", "2026-07-01", faster_fridges, query), 409, "month_closed")
    expect_refusal(preview("fridges", "2026-01-15", faster_fridges, query), 409, "already_sold")
    expect preview("frigdes", "2026-09-01", faster_fridges, query).status() == 404

    refused: List<(Text, Text, List<Int>, Int)> = [
      ("fridges", "2026-07-01", faster_fridges, 409),
      ("fridges", "2026-01-15", faster_fridges, 409),
      ("fridges", "2026-09-01", [500_000, 400_000, 1_000_000], 400),
      ("fridges", "2026-09-01", List.filled(1201, 1_000_000), 400),
      ("frigdes", "2026-09-01", [], 400),
      ("fridges", "2026-09-31", faster_fridges, 404),
      ("-fridges", "2026-09-01", faster_fridges, 404),
    ]

    for (line, effective, points, status) in refused {
      reply = preview(line, effective, points, query)
      expect reply.status() == status
      expect reply.body == upload(line, effective, points).body
    }
  })
}

test "only an actuary may preview a curve" {
  with_server(() => {
    sell_in_january()
    (path, body) =
      ("/lines/fridges/curves/2026-09-01/preview?{march_to_july}", curve_body(faster_fridges))
    for team in [accountant(), seller()] {
      expect_refusal(team.post(path, body), 403, "other_team")
    }

    expect anonymous().post(path, body).status() == 401
  })
}

fn preview_amounts() -> Text {
  preview("fridges", "2026-04-10", faster_fridges, march_to_july).body.replace("closed", "forecast")
}

test "a preview that races a close and a sale shows the books at one moment" {
  with_server(() => {
    close_through_february()
    unsold = preview_amounts()
    (during, _, _) = simulate(
      only: [],
      () => tasks.all(
        () => preview_amounts(),
        () => sell("F-2", "fridges", 5000, "2026-04-01"),
        () => start_close("2026-03"),
      ),
    )

    sold = preview_amounts()
    expect sold != unsold
    expect during == unsold or during == sold
  })
}
