// The amounts that the rollforward has to show, in terms of the figures that the closes have to
// post. They read neither the closes nor anything that was posted.
import time { YearMonth }
import ../state { State }
import ./figures { Terms, terms_of }
import ./refits { CurveRow }

pub type Column = opening | sold | earned | refunded | closing | current

// One contract's part of a row.
pub spec fn amount_for(terms: Terms, curves: [CurveRow], month: YearMonth, column: Column) -> Int {
  opaque
  (price, settled_in) = (terms.sale.price, terms.cancellation?.booked_in)
  (before, after) = (terms.total_before(curves, month), terms.total_after(curves, month))
  was_in_force = terms.booked_in < month and not (settled_in is some(last) and last < month)
  is_in_force = terms.booked_in <= month and not (settled_in is some(last) and last <= month)
  in_a_year = terms.sale.earned_at(terms.sale.age_leaving(month) + 12, terms.refits(curves, month))
  match column {
    :opening => if was_in_force { price - before } else { 0 }
    :sold => if terms.booked_in == month { price } else { 0 }
    :earned => after - before
    :refunded => if terms.cancellation is some(canceled) and settled_in == month {
      canceled.refund
    } else {
      0
    }
    :closing => if is_in_force { price - after } else { 0 }
    :current => if is_in_force { in_a_year - after } else { 0 }
  }
}

// This is 0 unless the line has a contract with that id.
pub spec fn amount_due(
  state: State,
  line: Text,
  id: Text,
  month: YearMonth,
  column: Column,
) -> Int {
  contract = state.contracts.row(id) else return 0
  if contract.line != line { return 0 }

  amount_for(terms_of(contract), state.curves.entries(), month, column)
}

pub spec fn contract_ids(state: State) -> [Text] { state.contracts.entries().map(((id, _)) => id) }

pub spec fn sum_due(
  state: State,
  line: Text,
  ids: [Text],
  month: YearMonth,
  column: Column,
) -> Int {
  ids.sum(id => amount_due(state, line, id, month, column))
}

// What the line's row for `month` has to have in `column`.
pub spec fn line_due(state: State, line: Text, month: YearMonth, column: Column) -> Int {
  opaque
  sum_due(state, line, contract_ids(state), month, column)
}

// A sum is the same over any two lists that each have all of the ids that count, once.
pub proof fn same_sum(left: [Text], right: [Text], amount: fn(Text) -> Int) {
  require left.all_distinct(id => id), right.all_distinct(id => id)
  require every id in left { amount(id) == 0 or right.has(id) }
  require every id in right { amount(id) == 0 or left.has(id) }

  claim left.sum(amount) == right.sum(amount)

  decreases left.size

  if left.last() is some(last) {
    earlier = left[..left.size - 1]
    if right.find(last) is some(at) {
      same_sum(earlier, right.without(at), amount)
    } else {
      same_sum(earlier, right, amount)
    }
  }
}

// So a row can be added up in any order, and without the other lines' contracts.
pub proof fn adds_up_to_line(state: State, line: Text, ids: [Text]) {
  require ids.all_distinct(id => id)
  require every id: Text {
    if state.contracts.row(id)?.line == line { ids.has(id) }
  }

  claim every month: YearMonth {
    every column: Column {
      sum_due(state, line, ids, month, column) == line_due(state, line, month, column)
    }
  } by {
    same_sum(ids, contract_ids(state), id => amount_due(state, line, id, month, column))
  }
}

pub proof fn one_more_contract(state: State, line: Text, ids: SpecSet<Text>, id: Text) {
  require not ids.has(id)

  claim every month: YearMonth {
    every column: Column {
      sum_due(state, line, ids.with_key(id).keys(), month, column)
        == sum_due(state, line, ids.keys(), month, column)
          + amount_due(state, line, id, month, column)
    }
  }

  prove identical(ids.with_key(id).keys(), ids.keys() + [id])
}
