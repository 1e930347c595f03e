// What's true of the stored data as a whole. `State.rules` has it proved that every change keeps it
// true. Nothing here runs.
import time { YearMonth }
import ../contract { Contract }
import ../state { Close, State }

// However the curves have changed since, each contract has the one that they give for its sale.
pub spec fn has_curves_in_force(state: State) -> Bool {
  every id: Text {
    if state.contracts.row(id) is some(contract) {
      state.is_in_force(
        contract.line, contract.curve_effective, contract.sale.curve, contract.sale.sold_on,
      )
    }
  }
}

pub spec fn earned_in(contract: Contract, month: YearMonth) -> Int {
  contract.earned.get(month) else 0
}

pub spec fn refunded_in(contract: Contract, month: YearMonth) -> Int {
  if contract.earned.has(month)
      and contract.cancellation is some(canceled)
      and canceled.booked_in == month {
    canceled.refund
  } else {
    0
  }
}

pub spec fn count_in(contract: Contract, month: YearMonth) -> Int {
  if contract.earned.has(month) { 1 } else { 0 }
}

// Whether `close` has the totals of what has been posted to `month`.
pub spec fn has_totals(state: State, month: YearMonth, close: Close) -> Bool {
  close.earned == state.contracts.sum(contract => earned_in(contract, month))
    and close.refunded == state.contracts.sum(contract => refunded_in(contract, month))
    and close.contracts == state.contracts.sum(contract => count_in(contract, month))
}

// A month whose close hasn't begun has totals of 0.
pub spec fn stored_totals(state: State, month: YearMonth) -> Close {
  state.closes.row(month) else Close { progress: none }
}

pub spec fn posts_only_to_closes(state: State) -> Bool {
  every id: Text {
    if state.contracts.row(id) is some(contract) {
      every month: YearMonth {
        if contract.earned.has(month) { state.closes.row(month) is not none }
      }
    }
  }
}

pub spec fn totals_add_up(state: State) -> Bool {
  posts_only_to_closes(state)
    and every month: YearMonth { has_totals(state, month, stored_totals(state, month)) }
}

pub proof fn new_books_are_valid() {
  claim has_curves_in_force(State {})
  claim totals_add_up(State {})
}
