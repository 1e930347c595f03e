// Helpers for the tests that run the real server on a simulated network, disk and clock. A scene
// begins on 2027-03-01.
import json
import server/scenarios { Reply, TestClient, as_user }
import ./main

pub const token_settings: List<Str> = [
  "ACTUARY_TOKENS=ann:token-of-the-actuary",
  "SALES_TOKENS=sam:token-of-the-seller",
  "FINANCE_TOKENS=fay:token-of-the-accountant",
]

pub fn with_server(scene: fn()) { scenarios.run(main.main, settings: token_settings, scene) }

fn client(name: Str, token: Str) -> TestClient {
  as_user(name).with_header("authorization", "Bearer {token}")
}

pub fn actuary() -> TestClient { client("ann", "token-of-the-actuary") }
pub fn seller() -> TestClient { client("sam", "token-of-the-seller") }
pub fn accountant() -> TestClient { client("fay", "token-of-the-accountant") }

pub fn upload(line: Str, effective: Str, points: [Int]) -> Reply {
  body = json.object().put("cumulative_ppm", points).finish()
  actuary().put("/lines/{line}/curves/{effective}", body)
}

pub fn sell(id: Str, line: Str, price: Int, sold_on: Str) -> Reply {
  body = json.object().put("id", id).put("line", line).put("price_cents", price)
  seller().post("/contracts", body.put("sold_on", sold_on).finish())
}

pub fn expect_refusal(reply: Reply, status: Int, code: Str) {
  expect reply.status() == status
  expect reply.text_at("error") == code
}
