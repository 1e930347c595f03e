// How much of a contract's price has been earned by a given time, and what a cancellation refunds.
// Everything here is arithmetic on plain values.
import time { Date, YearMonth }
import ./curve { Curve, million, share_never_falls }

// Up to 100 million in whole units, which leaves room to multiply by a share and to add up a book.
pub type Cents = Int where 0 <= it <= 10_000_000_000

// The terms of a contract. `curve` is the one that was in force on `sold_on`.
pub data Sale { price: Cents, sold_on: Date, curve: Curve }

// The customer gets back whatever the curve at sale hadn't earned, so rounding is in their favor.
pub fn Sale.refund_on(self, date: Date) -> Cents {
  // Each stored contract is tested against this as it's read, so it has an answer for every date.
  claim never panics
  claim if date >= @sold_on {
    result == @price - @price * @curve.share_at(@sold_on.months_until(date)) / million
  }

  claim 0 <= result <= @price
  claim if date == @sold_on { result == @price }

  if date < @sold_on { return @price }  // A contract earns nothing before its sale.
  @price - @price * @curve.share_at(@sold_on.months_until(date)) / million
}

// Nobody gets more back by waiting.
pub proof fn refund_never_grows(sale: Sale, earlier: Date, later: Date) {
  require sale.sold_on <= earlier <= later

  claim sale.refund_on(later) <= sale.refund_on(earlier)
}

// A later curve for the contract's product line, and the first month that's earned along it.
pub data Refit { month: YearMonth, curve: Curve }

// The contract's age in whole months as `month` begins.
pub fn Sale.age_entering(self, month: YearMonth) -> Size {
  claim result == max(@sold_on.months_until(month.first_day()), 0)

  months = @sold_on.year_month().months_until(month)
  max(if @sold_on.day == 1 { months } else { months - 1 }, 0)
}

// Its age once the last day of `month` is over.
pub fn Sale.age_leaving(self, month: YearMonth) -> Size {
  claim if month.first_day().plus_months(1) is some(next) {
    result == max(@sold_on.months_until(next), 0)
  }

  months = @sold_on.year_month().months_until(month)
  max(if @sold_on.day == 1 { months + 1 } else { months }, 0)
}

// What a contract has earned at `age`, if it took up `curve` at the age `start` with `earned`
// behind it. The rest of the price is spread over the rest of the curve.
fn earned_along(curve: Curve, price: Cents, start: Size, earned: Cents, age: Size) -> Cents {
  require earned <= price

  claim earned <= result <= price
  claim if age > start and age >= curve.points.size { result == price }
  claim if age <= start { result == earned }

  // The share of what was unearned is the share of the remaining claims, to the cent below.
  spec passed_since = curve.share_at(age) - curve.share_at(start)
  spec left = million - curve.share_at(start)
  claim if age > start and left > 0 {
    (result - earned) * left <= (price - earned) * passed_since < (result - earned + 1) * left
  }

  claim if age > start and left == 0 { result == price }

  if age <= start { return earned }
  passed = curve.share_at(start)
  if passed == million { return price }

  earned + (price - earned) * (curve.share_at(age) - passed) / (million - passed)
}

// The definition of earning: a refit starts from whatever the curves before it had earned.
pub spec fn Sale.earned_at(self, age: Size, refits: [Refit]) -> Int {
  claim 0 <= result <= @price

  latest = refits.last() else return @price * @curve.share_at(age) / million
  earlier = refits[..refits.size - 1]
  start = @age_entering(latest.month)
  if age <= start { return @earned_at(age, earlier) }

  earned_along(latest.curve, @price, start, @earned_at(start, earlier), age)
}

// What the contract has earned by the end of `month`, unless it's canceled. Rounding this total,
// and not each month's amount, means that no cent is left over at the end.
pub fn Sale.earned_through(self, month: YearMonth, refits: [Refit]) -> Cents {
  require every i in 1..refits.size { refits[i - 1].month <= refits[i].month }

  claim result == @earned_at(@age_leaving(month), refits)
  claim result <= @price

  age = @age_leaving(month)
  var current = @curve, start: Size = 0, earned: Cents = 0
  for at, refit in refits {
    invariant earned <= @price and start <= age
    invariant if at < refits.size { start <= @age_entering(refits[at].month) }
    invariant every between: Size {
      if start <= between <= age {
        @earned_at(between, refits[..at]) == earned_along(current, @price, start, earned, between)
      }
    }

    next_start = @age_entering(refit.month)
    if next_start >= age { continue }
    earned = earned_along(current, @price, start, earned, next_start)
    start = next_start
    current = refit.curve
  }

  earned_along(current, @price, start, earned, age)
}

// A contract's earned total as a month begins, once it's over, and twelve months after that if no
// later refit comes.
pub data Standing { entering: Cents, leaving: Cents, year_later: Cents }

pub spec fn Sale.stands_at(self, standing: Standing, month: YearMonth, refits: [Refit]) -> Bool {
  standing.entering == @earned_at(@age_entering(month), refits)
    and standing.leaving == @earned_at(@age_leaving(month), refits)
    and standing.year_later == @earned_at(@age_leaving(month) + 12, refits)
}

pub spec fn refits_through(refits: [Refit], month: YearMonth) -> [Refit] {
  refits.filter(refit => refit.month <= month)
}

proof fn refits_so_far(refits: [Refit], taken: Size, month: YearMonth) {
  require taken <= refits.size
  require every i in 0..refits.size { (refits[i].month <= month) == (i < taken) }

  claim identical(refits_through(refits, month), refits[..taken])
}

// Whether `refits` leave the contract on `curve`, which it took up at `start` with `earned`.
spec fn Sale.is_earning_along(
  self,
  curve: Curve,
  start: Size,
  earned: Cents,
  refits: [Refit],
) -> Bool {
  earned <= @price
    and start == (if refits.last() is some(latest) { @age_entering(latest.month) } else { 0 })
    and every age: Size {
      if age >= start {
        @earned_at(age, refits) == earned_along(curve, @price, start, earned, age)
      }
    }
}

// How the contract stands in each of `months`, unless it's canceled. This takes up each refit once,
// where `earned_through` would go through them all again for every month.
pub fn Sale.standings(self, months: [YearMonth], refits: [Refit]) -> List<Standing> {
  require every i in 1..months.size { months[i - 1] <= months[i] }
  require every i in 1..refits.size { refits[i - 1].month <= refits[i].month }

  claim result.size == months.size
  claim every at, month in months { @stands_at(result[at], month, refits_through(refits, month)) }

  var standings = List<Standing>()
  var current = @curve, start: Size = 0, earned: Cents = 0, taken: Size = 0
  for done, month in months {
    invariant standings.size == done and taken <= refits.size
    invariant every at in 0..done {
      @stands_at(standings[at], months[at], refits_through(refits, months[at]))
    }

    invariant if done < months.size and taken > 0 { refits[taken - 1].month <= months[done] }

    while taken < refits.size and refits[taken].month <= month {
      invariant taken <= refits.size and if taken > 0 { refits[taken - 1].month <= month }
      invariant @is_earning_along(current, start, earned, refits[..taken])

      next_start = @age_entering(refits[taken].month)
      earned = earned_along(current, @price, start, earned, next_start)
      start = next_start
      current = refits[taken].curve
      taken += 1
    }

    proof refits_so_far(refits, taken, month)
    age = @age_leaving(month)
    standings.push(Standing {
      entering: earned_along(current, @price, start, earned, @age_entering(month)),
      leaving: earned_along(current, @price, start, earned, age),
      year_later: earned_along(current, @price, start, earned, age + 12),
    })
  }

  standings
}

pub proof fn refit_only_applies_going_forward(
  sale: Sale,
  month: YearMonth,
  refits: [Refit],
  later: Refit,
) {
  require month < later.month

  claim sale.earned_at(sale.age_leaving(month), refits + [later])
    == sale.earned_at(sale.age_leaving(month), refits)
}

// However a curve is refitted, it never takes back what was earned.
pub proof fn earnings_never_fall(sale: Sale, younger: Size, older: Size, refits: [Refit]) {
  require younger <= older

  claim sale.earned_at(younger, refits) <= sale.earned_at(older, refits)

  if refits.last() is some(latest) {
    earlier = refits[..refits.size - 1]
    start = sale.age_entering(latest.month)
    earnings_never_fall(sale, younger, older, earlier)
    if younger <= start { earnings_never_fall(sale, younger, start, earlier) }
    share_never_falls(latest.curve, younger, older)
  }
}

// No refit or rounding leaves a cent unearned once the curves have run out.
pub proof fn all_is_earned_in_the_end(sale: Sale, age: Size, refits: [Refit]) {
  require age >= sale.curve.points.size, every refit in refits { age >= refit.curve.points.size }

  claim sale.earned_at(age, refits) == sale.price

  if not refits.is_empty() {
    all_is_earned_in_the_end(sale, age, refits[..refits.size - 1])
  }
}
