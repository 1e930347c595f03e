import ./samples { curve_of, date }

fn sale(price: Cents, sold_on: Str, points: [Int]) -> Sale {
  Sale { price, sold_on: date(sold_on), curve: curve_of(points) }
}

test "a refund falls at each monthly anniversary of the sale" {
  sold = sale(10_000, "2026-01-15", [100_000, 400_000, million])
  expect sold.refund_on(date(each("2026-01-15", "2026-02-14"))) == 10_000
  expect sold.refund_on(date(each("2026-02-15", "2026-03-14"))) == 9_000
  expect sold.refund_on(date("2026-03-15")) == 6_000
  expect sold.refund_on(date(each("2026-04-15", "9999-12-31"))) == 0
}

test "an anniversary that a month lacks falls on the 1st of the next" {
  sold = sale(10_000, "2026-01-31", [100_000, 400_000, million])
  expect sold.refund_on(date("2026-02-28")) == 10_000
  expect sold.refund_on(date(each("2026-03-01", "2026-03-30"))) == 9_000
  expect sold.refund_on(date("2026-03-31")) == 6_000
}

test "a fraction of a cent goes to the customer" {
  expect sale(100, "2026-01-01", [339_999, million]).refund_on(date("2026-02-01")) == 67
  expect sale(1, "2026-01-01", [999_999, million]).refund_on(date("2026-02-01")) == 1
}

test "the largest price doesn't overflow" {
  sold = sale(10_000_000_000, "2026-01-01", [999_999, million])
  expect sold.refund_on(date("2026-02-01")) == 10_000
}
