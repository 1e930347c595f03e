// Each row of the rollforward balances. A closed month's rows agree with its schedule and never
// change, and a forecast is what the closes then give. This is all said of the amounts in
// amounts.stet, which rollforward.stet is proved to give.
import time { YearMonth }
import ../earning { earnings_never_fall }
import ../state { State }
import ./amounts { Column, amount_due, contract_ids, line_due, same_sum, sum_due }
import ./books { earned_in, refunded_in }
import ./cents { close_leaves_none_out }
import ./figures { months_join, only_cancellations_reverse, terms_of }
import ./progress { has_right_figures, is_right, place_in }
import ./refits { changes_only_later_refits }

spec fn is_balanced(amount: fn(Column) -> Int) -> Bool {
  amount(:opening) + amount(:sold) - amount(:earned) - amount(:refunded) == amount(:closing)
    and 0 <= amount(:current) <= amount(:closing)
}

proof fn contract_balances(state: State, line: Text, id: Text, month: YearMonth) {
  require has_right_figures(state)

  claim is_balanced(column => amount_due(state, line, id, month, column))

  if state.contracts.row(id) is some(contract) {
    curves = state.curves.entries()
    age = contract.sale.age_leaving(month)
    prove is_right(id, contract, curves, place_in(state))
    earnings_never_fall(contract.sale, age, age + 12, terms_of(contract).refits(curves, month))
  }
}

proof fn sum_balances(state: State, line: Text, ids: [Text], month: YearMonth) {
  require has_right_figures(state)

  claim is_balanced(column => sum_due(state, line, ids, month, column))

  decreases ids.size

  if ids.last() is some(last) {
    contract_balances(state, line, last, month)
    sum_balances(state, line, ids[..ids.size - 1], month)
  }
}

pub proof fn every_row_balances(state: State, line: Text, month: YearMonth) {
  require has_right_figures(state)

  claim is_balanced(column => line_due(state, line, month, column))

  sum_balances(state, line, contract_ids(state), month)
}

pub proof fn closing_is_the_next_opening(
  state: State,
  line: Text,
  month: YearMonth,
  next: YearMonth,
) {
  require month.months_until(next) == 1

  claim line_due(state, line, month, :closing) == line_due(state, line, next, :opening)

  prove every id: Text {
    amount_due(state, line, id, month, :closing) == amount_due(state, line, id, next, :opening)
  } by {
    if state.contracts.row(id) is some(contract) {
      months_join(terms_of(contract), state.curves.entries(), month, next)
    }
  }
}

// What the month's schedule has for this contract, or 0 if it's in another line.
spec fn scheduled(state: State, line: Text, id: Text, month: YearMonth) -> (Int, Int) {
  contract = state.contracts.row(id) else return (0, 0)
  if contract.line == line {
    (earned_in(contract, month), refunded_in(contract, month))
  } else {
    (0, 0)
  }
}

pub proof fn closed_row_is_its_schedule(state: State, line: Text, month: YearMonth) {
  require has_right_figures(state), state.stage_of(month) is :closed

  claim line_due(state, line, month, :earned)
    == contract_ids(state).sum(id => scheduled(state, line, id, month).0)
  claim line_due(state, line, month, :refunded)
    == contract_ids(state).sum(id => scheduled(state, line, id, month).1)

  prove state.is_final(month)
  prove every id: Text {
    scheduled(state, line, id, month)
      == (
        amount_due(state, line, id, month, :earned),
        amount_due(state, line, id, month, :refunded),
      )
  } by {
    if state.contracts.row(id) is some(contract) {
      prove is_right(id, contract, state.curves.entries(), place_in(state))
      close_leaves_none_out(state, id, contract, month)
      if contract.cancellation?.booked_in != month {
        only_cancellations_reverse(terms_of(contract), state.curves.entries(), month)
      }
    }
  }
}

pub spec fn has_same_amounts(before: State, after: State, month: YearMonth) -> Bool {
  every line: Text {
    every id: Text {
      every column: Column {
        amount_due(after, line, id, month, column) == amount_due(before, line, id, month, column)
      }
    }
  }
}

// `State.rules` has this proved of every change. With `keeps_entries_due`, by which no month opens
// again, it holds across any number of them.
pub spec fn keeps_begun_months(before: State, after: State) -> Bool {
  every month: YearMonth {
    before.is_open(month) or has_same_amounts(before, after, month)
  }
}

// Each step of a close is proved to do this. So when a month is closed with nothing more recorded,
// its schedule is what was forecast.
pub spec fn keeps_every_month(before: State, after: State) -> Bool {
  every month: YearMonth { has_same_amounts(before, after, month) }
}

// That's so even if one has contracts that the other doesn't.
pub proof fn same_amounts_give_the_same_row(
  before: State,
  after: State,
  line: Text,
  month: YearMonth,
  column: Column,
) {
  require has_same_amounts(before, after, month)

  claim line_due(after, line, month, column) == line_due(before, line, month, column)

  same_sum(
    contract_ids(after),
    contract_ids(before),
    id => amount_due(before, line, id, month, column),
  )
}

pub proof fn curve_keeps_amounts(before: State, after: State) {
  require changes_only_later_refits(before, after)

  claim keeps_begun_months(before, after)
}
