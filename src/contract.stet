// A service contract, and what it earned in each month. Only this module can change one.
import maps
import time { Date, YearMonth }
import server/store
import ./earning { Cents, Refit, Sale }

// What a contract earned in one month.
pub type Amount = Int where -10_000_000_000 <= it <= 10_000_000_000

pub type Contract {
  pub readonly line: Text,
  pub readonly sale: Sale,
  pub readonly curve_effective: Date,  // Which of the line's curves `sale` has.
  pub readonly booked_in: YearMonth,   // The first month whose close takes it in.
  pub readonly earned: Map<YearMonth, Amount> = Map(),
}
  // A contract's earned total never exceeds its price.
  claim 0 <= maps.sum(@earned, amount => amount) <= @sale.price

pub Contract is Equal
pub Contract is store.Row

pub fn Contract.new(
  take line: Text,
  take sale: Sale,
  curve_effective: Date,
  booked_in: YearMonth,
) -> Contract {
  Contract { line, sale, curve_effective, booked_in }
}

pub fn Contract.has_terms_of(self, other: Contract) -> Bool {
  @line == other.line
    and @sale == other.sale
    and @curve_effective == other.curve_effective
    and @booked_in == other.booked_in
}

pub fn Contract.total_earned(self) -> Cents {
  claim result == maps.sum(@earned, amount => amount)

  Int(maps.sum(@earned, amount => amount))
}

// Whether the close of `month` has yet to post this contract. It's in every month's schedule from
// the one that it's booked in until it's fully earned.
pub fn Contract.is_due(self, month: YearMonth) -> Bool {
  if month < @booked_in or @earned.has(month) { return false }
  month == @booked_in or @total_earned() < @sale.price
}

// Records what the contract earned in `month`, and returns that. It's whatever brings the total up
// to date, so a sale that was reported late catches up in its first month.
pub fn Contract.post(edit self, month: YearMonth, refits: [Refit]) -> Amount {
  require not @earned.has(month)

  claim @earned.get(month) == some(result)
  claim every other: YearMonth {
    other == month or @earned.get(other) == (old @earned).get(other)
  }

  claim @total_earned() == @sale.earned_through(month, refits)
  claim @has_terms_of(old self)

  amount = @sale.earned_through(month, refits) - @total_earned()
  @earned[month] = amount
  amount
}
