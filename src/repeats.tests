// Sales that are sent again with their idempotency keys, among whatever else happens to them.
import random
import tasks
import server/scenarios { Reply, kill, start }
import ./scenes { accountant, cancel, expect_refusal, remove, sell_with_key, upload, with_server }

with scenarios

data Sale { id: Text, line: Text, price: Int, sold_on: Text }

fn Sale.send(self, key: Str) -> Reply { sell_with_key(key, @id, @line, @price, @sold_on) }

fn Sale.is_in_the_books(self) -> Bool {
  shown = accountant().get("/contracts/{@id}")
  shown.status() == 200
    and shown.text_at("line") == @line
    and shown.int_at("price_cents") == @price
    and shown.text_at("sold_on") == @sold_on
}

// Each of the others differs from the first in one thing.
const usual = Sale { id: "A", line: "fans", price: 1000, sold_on: "2026-01-01" }

const sales: List<Sale> = [
  usual,
  Sale { ..usual, id: "B" },
  Sale { ..usual, line: "ovens" },
  Sale { ..usual, price: 1001 },
  Sale { ..usual, sold_on: "2026-01-02" },
]

fn upload_curves() {
  for line in ["fans", "ovens"] { _ = upload(line, "2025-01-01", [1_000_000]) }
}

// A sale that was accepted with a key.
data Accepted { key: Text, sale: Sale, reply: Text }

fn Accepted.send_again(self) {
  books = accountant().get("/contracts").body
  again = @sale.send(@key)
  if @sale.is_in_the_books() {
    expect again.status() == 201 and again.body == @reply
  } else {
    expect_refusal(again, 409, "sale_removed")
  }

  expect accountant().get("/contracts").body == books
}

test "a sale is 201 only while it's in the books, however often it's sent" (seed: u64) {
  set_time_limit(120s)
  with_server(() => {
    upload_curves()
    var rng = random.new(seed), accepted = List<Accepted>()
    for step in 0..24 {
      sale = sales[rng.below(sales.size)]
      match rng.below(12) {
        0 => _ = cancel(sale.id, "2026-01-15")
        1 => {
          kill()
          start([])
        }
        2..=6 => _ = remove(sale.id)
        else => {
          key = "key-{step}"
          reply = sale.send(key)
          if reply.status() == 201 {
            accepted.push(Accepted { key, sale, reply: reply.body })
          } else {
            expect_refusal(reply, 409, "id_taken")
          }
        }
      }

      for earlier in accepted { earlier.send_again() }
    }
  })
}

test "when a sale races its own repeat, both get the same 201" {
  with_server(() => {
    upload_curves()
    replies = simulate(only: [], () => tasks.map_index(2, _ => usual.send("key")))
    expect replies.all(reply => reply.status() == 201 and reply.body == replies[0].body)
    expect usual.is_in_the_books()
  })
}

test "when a repeat races the sale's removal, the sale stays removed" {
  with_server(() => {
    upload_curves()
    first = usual.send("key")
    (again, removal) =
      simulate(only: [], () => tasks.all(() => usual.send("key"), () => remove(usual.id)))
    if again.status() == 201 {
      expect again.body == first.body
    } else {
      expect_refusal(again, 409, "sale_removed")
    }

    expect removal.status() == 200 and not usual.is_in_the_books()
  })
}
