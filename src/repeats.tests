// Writes that are sent again, with their idempotency keys or without.
import random
import tasks
import server/scenarios { Reply, kill, start }
import ./scenes {
  accountant, actuary, cancel, close, curve_body, expect_refusal, listed_contracts, remove,
  schedule_rows, sell, sell_with_key, seller, start_close, upload, with_server,
}
import ./washers { cancel_february_sales, mistype_a_price, refund_first_washer, sell_first_washer }

with scenarios

fn sell_w4(key: Str, price: Int) -> scenarios.Reply {
  sell_with_key(key, "W-4", "washers", price, "2026-01-01")
}

test "a removed sale that's sent again with its key is refused, and stays removed" {
  with_server(() => {
    refund_first_washer()
    first = sell_w4("k1", 8000)
    again = sell_w4("k1", 8000)
    expect first.status() == 201 and again.status() == 201 and again.body == first.body
    expect remove("W-4").status() == 200

    if each(false, true) {
      kill()
      start([])
    }

    refused = sell_w4("k1", 8000)
    expect_refusal(refused, 409, "sale_removed")
    expect refused.text_at("message").contains("new key")
    expect accountant().get("/contracts/W-4").status() == 404
    expect listed_contracts() == ["W-1,12000"]
  })
}

test "a corrected sale takes a new key, and only that one gets its first reply" {
  with_server(() => {
    refund_first_washer()
    cancel_february_sales()
    _ = sell_w4("k1", 8000)
    _ = remove("W-4")

    expect_refusal(sell_w4("k1", 9000), 409, "key_reused")
    corrected = sell_w4("k2", 9000)
    expect corrected.status() == 201
    expect_refusal(sell_w4("k1", 8000), 409, "sale_removed")
    expect accountant().get("/contracts/W-4").int_at("price_cents") == 9000

    _ = close("2026-01")
    again = sell_w4("k2", 9000)
    expect again.status() == 201 and again.body == corrected.body
    expect schedule_rows("2026-01") == [
      "2026-01,W-1,washers,12000,1200,0,1200,10800",
      "2026-01,W-4,washers,9000,900,0,900,8100",
    ]
  })
}

data Sale { id: Text, line: Text, price: Int, sold_on: Text }

fn Sale.send(self, key: Str) -> Reply { sell_with_key(key, @id, @line, @price, @sold_on) }

fn Sale.is_in_the_books(self) -> Bool {
  shown = accountant().get("/contracts/{@id}")
  shown.status() == 200
    and shown.text_at("line") == @line
    and shown.int_at("price_cents") == @price
    and shown.text_at("sold_on") == @sold_on
}

// Each of the others differs from the first in one thing.
const usual = Sale { id: "A", line: "fans", price: 1000, sold_on: "2026-01-01" }

const sales: List<Sale> = [
  usual,
  Sale { ..usual, id: "B" },
  Sale { ..usual, line: "ovens" },
  Sale { ..usual, price: 1001 },
  Sale { ..usual, sold_on: "2026-01-02" },
]

fn upload_curves() {
  for line in ["fans", "ovens"] { _ = upload(line, "2025-01-01", [1_000_000]) }
}

// A sale that was accepted with a key.
data Accepted { key: Text, sale: Sale, reply: Text }

fn Accepted.send_again(self) {
  books = accountant().get("/contracts").body
  again = @sale.send(@key)
  if @sale.is_in_the_books() {
    expect again.status() == 201 and again.body == @reply
  } else {
    expect_refusal(again, 409, "sale_removed")
  }

  expect accountant().get("/contracts").body == books
}

test "a sale is 201 only while it's in the books, however often it's sent" (seed: u64) {
  set_time_limit(120s)
  with_server(() => {
    upload_curves()
    var rng = random.new(seed), accepted = List<Accepted>()
    for step in 0..24 {
      sale = sales[rng.below(sales.size)]
      match rng.below(12) {
        0 => _ = cancel(sale.id, "2026-01-15")
        1 => {
          kill()
          start([])
        }
        2..=6 => _ = remove(sale.id)
        else => {
          key = "key-{step}"
          reply = sale.send(key)
          if reply.status() == 201 {
            accepted.push(Accepted { key, sale, reply: reply.body })
          } else {
            expect_refusal(reply, 409, "id_taken")
          }
        }
      }

      for earlier in accepted { earlier.send_again() }
    }
  })
}

test "when a sale races its own repeat, both get the same 201" {
  with_server(() => {
    upload_curves()
    replies = simulate(only: [], () => tasks.map_index(2, _ => usual.send("key")))
    expect replies.all(reply => reply.status() == 201 and reply.body == replies[0].body)
    expect usual.is_in_the_books()
  })
}

test "when a repeat races the sale's removal, the sale stays removed" {
  with_server(() => {
    upload_curves()
    first = usual.send("key")
    (again, removal) =
      simulate(only: [], () => tasks.all(() => usual.send("key"), () => remove(usual.id)))
    if again.status() == 201 {
      expect again.body == first.body
    } else {
      expect_refusal(again, 409, "sale_removed")
    }

    expect removal.status() == 200 and not usual.is_in_the_books()
  })
}

test "a removal that's sent again with its key leaves the new sale alone" {
  with_server(() => {
    mistype_a_price()
    keyed = seller().with_header("idempotency-key", "take-out-W-2")
    first = keyed.delete("/contracts/W-2")
    _ = sell("W-2", "washers", 9999, "2026-01-20")
    kill()
    start([])

    again = keyed.delete("/contracts/W-2")
    expect again.status() == 200 and again.body == first.body
    expect listed_contracts() == ["W-1,12000", "W-2,9999"]
  })
}

test "a removal that's sent again with no key removes the new sale" {
  with_server(() => {
    sell_first_washer()
    expect remove("W-1").status() == 200
    expect sell("W-1", "washers", 9000, "2026-01-01").status() == 201

    again = remove("W-1")
    expect again.status() == 200 and again.int_at("price_cents") == 9000
    expect accountant().get("/contracts/W-1").status() == 404
  })
}

fn cancel_with_key(key: Str) -> Reply {
  keyed = seller().with_header("idempotency-key", key)
  keyed.post("/contracts/W-1/cancel", `{"date":"2026-03-10"}`)
}

test "a cancellation gets its first reply only with its own key, even after a restart" {
  with_server(() => {
    sell_first_washer()
    _ = close("2026-01")
    first = cancel_with_key("c1")
    expect first.int_at("cancellation.refund_cents") == 7200
    kill()
    start([])

    again = cancel_with_key("c1")
    expect again.status() == 200 and again.body == first.body
    expect_refusal(cancel_with_key("c2"), 409, "already_canceled")
  })
}

test "a close that's sent again with its key is still 202 once it has ended" {
  with_server(() => {
    sell_first_washer()
    keyed = accountant().with_header("idempotency-key", "jan")
    first = keyed.post("/months/2026-01/close", "")
    expect first.status() == 202 and first.text_at("status") == "closing"
    _ = close("2026-01")

    again = keyed.post("/months/2026-01/close", "")
    expect again.status() == 202 and again.body == first.body

    unkeyed = start_close("2026-01")
    expect unkeyed.status() == 200 and unkeyed.text_at("status") == "closed"
    expect unkeyed.json_at("totals") == `{"contracts":1,"earned_cents":1200,"refunded_cents":0}`
  })
}

test "an upload that's sent again with its key leaves the curve that replaced it" {
  with_server(() => {
    sell_first_washer()
    keyed = actuary().with_header("idempotency-key", "u1")
    (path, body) = ("/lines/washers/curves/2026-02-01", curve_body([1_000_000]))
    first = keyed.put(path, body)
    expect first.status() == 201
    expect upload("washers", "2026-02-01", [0, 1_000_000]).status() == 200

    again = keyed.put(path, body)
    expect again.status() == 201 and again.body == first.body
    expect actuary().get("/lines/washers/curves").json_at("curves.1")
      == `{"line":"washers","effective":"2026-02-01","cumulative_ppm":[0,1000000]}`
  })
}
