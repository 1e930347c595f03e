// Helpers for the tests that run the real server on a simulated network, disk and clock. A scene
// begins on 2027-03-01.
import json
import server/scenarios { Reply, TestClient, as_user, becomes_true }
import ./main

pub const actuary_token = "token-of-the-actuary"
pub const seller_token = "token-of-the-seller"
pub const accountant_token = "token-of-the-accountant"

pub fn server_variables(batch_size: Int) -> Map<Text, Text> {
  Map.of_pairs([
    ("CLOSE_BATCH", "{batch_size}"),
    ("ACTUARY_TOKENS", "ann:{actuary_token}"),
    ("SALES_TOKENS", "sam:{seller_token}"),
    ("FINANCE_TOKENS", "fay:{accountant_token}"),
  ])
}

// The usual batch is small, so that a few contracts take several.
pub fn server_settings(batch_size: Int = 2) -> List<Text> {
  server_variables(batch_size).map((name, value) => "{name}={value}")
}

pub fn with_server(scene: fn()) { scenarios.run(main.main, settings: server_settings(), scene) }

fn client(name: Str, token: Str) -> TestClient {
  as_user(name).with_header("authorization", "Bearer {token}")
}

pub fn actuary() -> TestClient { client("ann", actuary_token) }
pub fn seller() -> TestClient { client("sam", seller_token) }
pub fn accountant() -> TestClient { client("fay", accountant_token) }

pub fn curve_body(points: [Int]) -> Text { json.object().put("cumulative_ppm", points).finish() }

pub fn upload(line: Str, effective: Str, points: [Int]) -> Reply {
  actuary().put("/lines/{line}/curves/{effective}", curve_body(points))
}

pub fn preview(line: Str, effective: Str, points: [Int], query: Str) -> Reply {
  actuary().post("/lines/{line}/curves/{effective}/preview?{query}", curve_body(points))
}

fn sale_body(id: Str, line: Str, price: Int, sold_on: Str) -> Text {
  body = json.object().put("id", id).put("line", line).put("price_cents", price)
  body.put("sold_on", sold_on).finish()
}

pub fn sell(id: Str, line: Str, price: Int, sold_on: Str) -> Reply {
  seller().post("/contracts", sale_body(id, line, price, sold_on))
}

pub fn sell_with_key(key: Str, id: Str, line: Str, price: Int, sold_on: Str) -> Reply {
  keyed = seller().with_header("idempotency-key", key)
  keyed.post("/contracts", sale_body(id, line, price, sold_on))
}

pub fn expect_refusal(reply: Reply, status: Int, code: Str) {
  expect reply.status() == status
  expect reply.text_at("error") == code
}

pub fn start_close(month: Str) -> Reply { accountant().post("/months/{month}/close", "") }

// Closes the month, waits for that to finish, and returns its figures.
pub fn close(month: Str) -> Reply {
  expect start_close(month).end is :status(200 | 202)
  expect becomes_true(1m, () => accountant().get("/months/{month}").text_at("status") == "closed")
  accountant().get("/months/{month}")
}

// Each contract's id and price.
pub fn listed_contracts() -> List<Text> {
  reply = accountant().get("/contracts")
  List.filled_by(reply.int_at("contracts.size"), at => {
    "{reply.text_at("contracts.{at}.id")},{reply.int_at("contracts.{at}.price_cents")}"
  })
}

pub fn earned_by_month(id: Str) -> Text {
  accountant().get("/contracts/{id}").json_at("earned_by_month")
}

pub fn cancel(id: Str, date: Str) -> Reply {
  seller().post("/contracts/{id}/cancel", json.object().put("date", date).finish())
}

pub fn remove(id: Str) -> Reply { seller().delete("/contracts/{id}") }

pub fn get_schedule(month: Str) -> Reply { accountant().get("/months/{month}/schedule.csv") }

// The rows of a closed month's schedule, after its header.
pub fn schedule_rows(month: Str) -> List<Text> {
  reply = get_schedule(month)
  expect reply.status() == 200
  reply.body.lines()[1..].map(row => "{row}")
}

pub fn get_report(query: Str) -> Reply { accountant().get("/rollforward?{query}") }

// The six amounts at `path` in a report, in the order of the CSV's columns.
pub fn amounts_at(reply: Reply, path: Str) -> Text {
  ["opening", "sold", "earned", "refunded", "closing", "current"]
    .map(name => "{reply.int_at("{path}.{name}_cents")}")
    .join(",")
}

// The report whose months are at `path`, written as the CSV's rows are.
pub fn json_rows(reply: Reply, path: Str = "months") -> List<Text> {
  var rows = List<Text>()
  for month in 0..reply.int_at("{path}.size") {
    at = "{path}.{month}"
    heading = "{reply.text_at("{at}.month")},{reply.text_at("{at}.status")}"
    for line in 0..reply.int_at("{at}.lines.size") {
      row = "{at}.lines.{line}"
      rows.push("{heading},{reply.text_at("{row}.line")},{amounts_at(reply, row)}")
    }
  }

  rows
}

pub fn get_report_csv(query: Str) -> Reply { accountant().get("/rollforward.csv?{query}") }

// The rows of a report's CSV, after its header. The JSON has to have the same ones.
pub fn report_rows(query: Str) -> List<Text> {
  reply = get_report_csv(query)
  expect reply.status() == 200
  rows = reply.body.lines()[1..].map(row => "{row}")
  expect json_rows(get_report(query)) == rows
  rows
}
