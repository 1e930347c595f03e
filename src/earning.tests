import ./samples { curve_of, date, month_of, washers_curve }

fn sale(price: Cents, sold_on: Str, points: [Int]) -> Sale {
  Sale { price, sold_on: date(sold_on), curve: curve_of(points) }
}

test "a refund falls at each monthly anniversary of the sale" {
  sold = sale(10_000, "2026-01-15", [100_000, 400_000, million])
  expect sold.refund_on(date(each("2026-01-15", "2026-02-14"))) == 10_000
  expect sold.refund_on(date(each("2026-02-15", "2026-03-14"))) == 9_000
  expect sold.refund_on(date("2026-03-15")) == 6_000
  expect sold.refund_on(date(each("2026-04-15", "9999-12-31"))) == 0
}

test "an anniversary that a month lacks falls on the 1st of the next" {
  sold = sale(10_000, "2026-01-31", [100_000, 400_000, million])
  expect sold.refund_on(date("2026-02-28")) == 10_000
  expect sold.refund_on(date(each("2026-03-01", "2026-03-30"))) == 9_000
  expect sold.refund_on(date("2026-03-31")) == 6_000
}

test "a fraction of a cent goes to the customer" {
  expect sale(100, "2026-01-01", [339_999, million]).refund_on(date("2026-02-01")) == 67
  expect sale(1, "2026-01-01", [999_999, million]).refund_on(date("2026-02-01")) == 1
}

test "the largest price doesn't overflow" {
  sold = sale(10_000_000_000, "2026-01-01", [999_999, million])
  expect sold.refund_on(date("2026-02-01")) == 10_000
}

fn refit(month: Str, points: [Int]) -> Refit {
  Refit { month: month_of(month), curve: curve_of(points) }
}

// The totals at the end of each month from January to June.
fn half_year(sold: Sale, refits: [Refit]) -> List<Int> {
  month_of("2026-01")
    .through(month_of("2026-06"))
    .map(month => Int(sold.earned_through(month, refits)))
}

test "a contract earns along its curve, as each of its months is completed" {
  expect half_year(sale(1000, "2026-01-01", washers_curve), []) == [100, 400, 800, 1000, 1000, 1000]
  expect half_year(sale(1000, each("2026-01-02", "2026-01-31", "2026-02-01"), washers_curve), [])
    == [0, 100, 400, 800, 1000, 1000]
}

test "rounding leaves no cent behind" {
  thirds = sale(100, "2026-01-01", [333_333, 666_666, million])
  expect half_year(thirds, []) == [33, 66, 100, 100, 100, 100]
}

test "a refit spreads what's unearned over the rest of its own curve" {
  sold = sale(1000, "2026-01-01", washers_curve)
  slower = refit("2026-03", [50_000, 200_000, 400_000, 600_000, 800_000, million])
  expect half_year(sold, [slower]) == [100, 400, 550, 700, 850, 1000]

  faster = refit("2026-04", [500_000, 600_000, 700_000, 900_000, million])
  expect half_year(sold, [slower, faster]) == [100, 400, 550, 850, 1000, 1000]
}

test "a refit that has already run out earns the rest at once" {
  sold = sale(1000, "2026-01-01", washers_curve)
  expect half_year(sold, [refit("2026-03", [million])]) == [100, 400, 1000, 1000, 1000, 1000]
}

test "of two refits in one month, only the later counts" {
  sold = sale(1000, "2026-01-01", washers_curve)
  later = refit("2026-03", [0, 0, 500_000, million])
  expect half_year(sold, [refit("2026-03", [million]), later]) == [100, 400, 700, 1000, 1000, 1000]
}

test "a month's standing looks a year ahead, but not at later refits" {
  sold = sale(20_000, "2026-01-15", List.filled_by(20, age => (age + 1) * 50_000))
  faster = refit("2026-04", [100_000, 300_000, 500_000, 800_000, million])
  expect sold.standings(month_of("2026-03").through(month_of("2026-05")), [faster]) == [
    Standing { entering: 1000, leaving: 2000, year_later: 14_000 },
    Standing { entering: 2000, leaving: 7142, year_later: 20_000 },
    Standing { entering: 7142, leaving: 14_857, year_later: 20_000 },
  ]
}

test "a standing is the same whichever month the list begins with" {
  sold = sale(1000, each("2026-01-01", "2026-01-31"), washers_curve)
  slower = refit("2026-03", [50_000, 200_000, 400_000, 600_000, 800_000, million])
  refits = [refit("2026-01", [0, 10, 20, million]), refit("2026-03", [million]), slower]
  months = month_of("2026-01").through(month_of("2026-06"))
  all = sold.standings(months, refits)
  expect all.map(standing => Int(standing.leaving)) == half_year(sold, refits)

  skipped = each(0..6)
  expect sold.standings(months[skipped..], refits) == all[skipped..]
}

test "the calendar's last month has a year after it" {
  expect sale(1000, "9999-12-01", washers_curve).standings([month_of("9999-12")], [])
    == [Standing { entering: 0, leaving: 100, year_later: 1000 }]
}
