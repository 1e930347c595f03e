// The books that scenes in several files begin with. All of them are on `washers_curve`.
import ./samples { washers_curve }
import ./scenes { cancel, sell, upload }

pub fn upload_washers_curve() {
  expect upload("washers", "2025-01-01", washers_curve).status() == 201
}

pub fn sell_first_washer(price: Int = 12_000) {
  upload_washers_curve()
  expect sell("W-1", "washers", price, "2026-01-01").status() == 201
}

// W-2 should have cost 9999.
pub fn mistype_a_price() {
  sell_first_washer()
  _ = sell("W-2", "washers", 999_900, "2026-01-20")
}

pub fn refund_first_washer() {
  sell_first_washer()
  expect cancel("W-1", "2026-03-10").int_at("cancellation.refund_cents") == 7200
}

// One is refunded in full, and the other not at all.
pub fn cancel_february_sales() {
  for (id, date, refund) in [("W-2", "2026-02-03", 5000), ("W-3", "2026-06-20", 0)] {
    _ = sell(id, "washers", 5000, "2026-02-03")
    expect cancel(id, date).int_at("cancellation.refund_cents") == refund
  }
}
