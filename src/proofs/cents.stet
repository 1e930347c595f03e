// No cent is lost or counted twice, in any data that the server can have saved. In the end, what a
// contract earned and what was refunded add up to its price.
import time { YearMonth }
import ../contract { Contract }
import ../earning { all_is_earned_in_the_end, earnings_never_fall }
import ../state { State }
import ./figures { only_cancellations_reverse, terms_of }
import ./progress { has_right_figures, is_right, place_in }
import ./refits { later_curves_dont_count }

// A closed month has every contract that belongs in it, with the right amount, and no other.
pub proof fn close_leaves_none_out(state: State, id: Text, contract: Contract, month: YearMonth) {
  require has_right_figures(state), state.is_final(month)
  require identical(state.contracts.row(id), some(contract))

  claim terms_of(contract).calls_for(state.curves.entries(), month, contract.earned.get(month))
}

// Once the month of a cancellation is closed, the earnings and the refund add up to the price.
pub proof fn cancellation_loses_no_cent(state: State, id: Text, contract: Contract) {
  require has_right_figures(state), identical(state.contracts.row(id), some(contract))

  claim if contract.cancellation is some(canceled) and state.is_final(canceled.booked_in) {
    contract.total_earned() + canceled.refund == contract.sale.price
      and contract.earned.has(canceled.booked_in)
  }

  prove is_right(id, contract, state.curves.entries(), place_in(state))
}

// A contract earns nothing before the month of its sale, or after the one that settles its
// cancellation, and only that month can take anything back.
pub proof fn earns_only_while_in_force(
  state: State,
  id: Text,
  contract: Contract,
  month: YearMonth,
) {
  require has_right_figures(state), identical(state.contracts.row(id), some(contract))
  require contract.earned.has(month)

  claim month >= contract.sale.sold_on.year_month()
  claim if contract.cancellation is some(canceled) { month <= canceled.booked_in }
  claim contract.earned[month] >= 0 or contract.cancellation?.booked_in == month

  curves = state.curves.entries()
  prove terms_of(contract).calls_for(curves, month, contract.earned.get(month))
  if contract.cancellation?.booked_in != month {
    only_cancellations_reverse(terms_of(contract), curves, month)
  }
}

// Whether the contract has outlived its own curve, and each later one of its line, by the end of
// `month`.
pub spec fn has_run_out(state: State, contract: Contract, month: YearMonth) -> Bool {
  age = contract.sale.age_leaving(month)
  age >= contract.sale.curve.points.size
    and every refit in terms_of(contract).refits(state.curves.entries(), month) {
      age >= refit.curve.points.size
    }
}

// A contract that isn't canceled has earned its whole price once its curves have run out.
pub proof fn full_term_loses_no_cent(state: State, id: Text, contract: Contract, month: YearMonth) {
  require has_right_figures(state), identical(state.contracts.row(id), some(contract))
  require contract.cancellation is none, contract.booked_in <= month
  require state.is_final(month), has_run_out(state, contract, month)

  claim contract.total_earned() == contract.sale.price

  (sale, curves) = (contract.sale, state.curves.entries())
  prove is_right(id, contract, curves, place_in(state))
  all_is_earned_in_the_end(sale, sale.age_leaving(month), terms_of(contract).refits(curves, month))
  if place_in(state) is some(at) {
    refits = terms_of(contract).refits(curves, at.month)
    later_curves_dont_count(
      sale,
      sale.age_leaving(month),
      curves,
      contract.line,
      contract.curve_effective,
      month,
      at.month,
    )
    earnings_never_fall(sale, sale.age_leaving(month), sale.age_leaving(at.month), refits)
    if month < at.month {
      earnings_never_fall(sale, sale.age_leaving(month), sale.age_entering(at.month), refits)
    }
  }
}
