// Unearned revenue by product line, rolled forward from month to month.
//
// Every amount comes from the contracts' terms and their lines' curves, and none from what a close
// has posted. So a month is worked out the same way before, during and after its close.
import format { Flat }
import json { Json }
import time { Date, YearMonth }
import ./contract { Contract }
import ./earning { Refit, Standing }
import ./state { State }

// One month's amounts, for a contract, a line or all of the lines.
pub data Amounts {
  opening_cents: Int = 0,
  sold_cents: Int = 0,
  earned_cents: Int = 0,
  refunded_cents: Int = 0,
  closing_cents: Int = 0,
  current_cents: Int = 0,
}

fn Amounts.plus(self, other: Amounts) -> Amounts {
  Amounts {
    opening_cents: @opening_cents + other.opening_cents,
    sold_cents: @sold_cents + other.sold_cents,
    earned_cents: @earned_cents + other.earned_cents,
    refunded_cents: @refunded_cents + other.refunded_cents,
    closing_cents: @closing_cents + other.closing_cents,
    current_cents: @current_cents + other.current_cents,
  }
}

fn contract_amounts(contract: Contract, month: YearMonth, standing: Standing) -> Amounts {
  is_settled = contract.cancellation is some(canceled) and canceled.booked_in < month
  if month < contract.booked_in or is_settled { return Amounts {} }

  // A sale that's reported late comes in at its whole price, and then catches up.
  price = contract.sale.price
  (opening, sold) = if month == contract.booked_in {
    (0, price)
  } else {
    (price - standing.entering, 0)
  }

  (refunded, closing, current) = match contract.refund_in(month) {
    some(refund) => (refund, 0, 0)
    none => (0, price - standing.leaving, standing.year_later - standing.leaving)
  }

  Amounts {
    opening_cents: opening,
    sold_cents: sold,
    earned_cents: opening + sold - refunded - closing,
    refunded_cents: refunded,
    closing_cents: closing,
    current_cents: current,
  }
}

// The line's amounts in each of `months`.
fn line_amounts(state: State, line: Text, months: [YearMonth]) -> List<Amounts> {
  var sums = List.filled(months.size, Amounts {})
  last = months.last() else return sums

  // In order of sale, contracts with the same curve come together, and share one lookup of refits.
  var refits = List<Refit>(), refits_follow: Date? = none
  for id in state.contracts.all_by(it => it.sold_in_line).under(line).keys() {
    contract = state.contracts.get(id) else panic("the walk just found it")
    if refits_follow != contract.curve_effective {
      refits = state.refits(line, contract.curve_effective, last)
      refits_follow = contract.curve_effective
    }

    for at, standing in contract.sale.standings(months, refits) {
      sums[at] = sums[at].plus(contract_amounts(contract, months[at], standing))
    }
  }

  sums
}

pub type Status = closed | forecast
pub data LineRow { line: Text, amounts: Flat<Amounts> }
pub data MonthRows { month: YearMonth, status: Status, lines: List<LineRow>, total: Amounts }
pub data Report is Json { months: List<MonthRows> }

pub fn report(state: State, lines: [Text], months: [YearMonth]) -> Report {
  var rows = months.map(month => MonthRows {
    month,
    status: if state.has_finished_close_since(month) { :closed } else { :forecast },
    lines: [],
    total: Amounts {},
  })

  for line in lines {
    for at, amounts in line_amounts(state, line, months) {
      if amounts == Amounts {} { continue }
      rows[at].lines.push(LineRow { line, amounts: Flat(amounts) })
      rows[at].total = rows[at].total.plus(amounts)
    }
  }

  Report { months: rows }
}
