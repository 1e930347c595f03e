import ./samples { curve_of, date, month_of, washers_curve }

// Sold on New Year's Day, to earn 10%, 30%, 40% and 20%.
fn washer(price: Cents, booked_in: Str) -> Contract {
  sale = Sale { price, sold_on: date("2026-01-01"), curve: curve_of(washers_curve) }
  Contract("washers", sale, date("2025-01-01"), month_of(booked_in))
}

// Returns what each month's close posts, which is none if it leaves the contract out.
fn Contract.close(edit self, first: Str, last: Str, refits: [Refit] = []) -> List<Int?> {
  var posted = List<Int?>()
  for month in month_of(first).through(month_of(last)) {
    posted.push(if @is_due(month) { some(Int(@post(month, refits))) } else { none })
  }

  posted
}

test "a contract is posted in each month until it's fully earned" {
  var contract = washer(1000, "2026-01")
  expect contract.close("2025-12", "2026-05") == [none, 100, 300, 400, 200, none]
  expect contract.total_earned() == 1000
}

test "a month is posted only once" {
  var contract = washer(1000, "2026-01")
  expect contract.close("2026-01", "2026-01") == [100]
  expect contract.close("2026-01", "2026-02") == [none, 300]
}

test "a sale that was reported late catches up in its first month" {
  var contract = washer(1000, "2026-03")
  expect contract.close("2026-01", "2026-04") == [none, none, 800, 200]
}

test "a free contract is posted once" {
  var contract = washer(0, "2026-01")
  expect contract.close("2026-01", "2026-02") == [0, none]
}

test "a contract earns as usual until the month that settles its cancellation" {
  var contract = washer(1000, "2026-01")
  contract.cancel(date("2026-03-20"), month_of("2026-03"))
  expect contract.cancellation?.refund == 600
  expect contract.close("2026-01", "2026-04") == [100, 300, 0, none]
}

test "a cancellation reverses what a faster refit had earned beyond the curve at sale" {
  var contract = washer(1000, "2026-01")
  faster = [Refit { month: month_of("2026-02"), curve: curve_of([0, 1_000_000]) }]
  expect contract.close("2026-01", "2026-02", faster) == [100, 900]

  contract.cancel(date("2026-03-01"), month_of("2026-03"))
  expect contract.cancellation?.refund == 600
  expect contract.close("2026-03", "2026-04", faster) == [-600, none]
}

test "a cancellation earns what a slower refit had held back" {
  var contract = washer(1000, "2026-01")
  slower = [Refit { month: month_of("2026-02"), curve: curve_of([0, 0, 0, 1_000_000]) }]
  contract.cancel(date("2026-03-01"), month_of("2026-03"))
  expect contract.close("2026-01", "2026-04", slower) == [100, 0, 300, none]
}
