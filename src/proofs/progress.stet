// However far the closes have got, every contract has just the figures that it has to have.
// That's `has_right_figures`, and there's a lemma below for each kind of change that has to keep
// it.
import time { Date, YearMonth }
import ../contract { Contract }
import ../state { Progress, State, Turn, turn_of }
import ./figures {
  Terms, is_taken_in, is_up_to_date, later_cancellation_waits, later_curve_waits,
  next_month_is_ready, taking_in_is_right, terms_of, unposted_is_up_to_date,
}
import ./refits { CurveRow, changes_only_later_refits }

pub spec fn is_after(turn: Turn, last_turn: Turn?) -> Bool {
  if last_turn is some(last) { turn > last } else { true }
}

// The latest close, and how far it has got, which is none once it has finished.
pub spec data Place { month: YearMonth, progress: Progress? }

pub spec fn Place.has_reached(self, id: Text, contract: Contract) -> Bool {
  if @progress is some(so_far) {
    not is_after(turn_of(id, contract), so_far.last_turn)
  } else {
    true
  }
}

// This is none before the first close.
pub spec fn place_in(state: State) -> Place? {
  opaque

  claim if result is some(place) {
    state.closes.row(place.month) is some(close) and place.progress == close.progress
  }

  claim every month: YearMonth {
    if state.closes.row(month) is not none { result is some(place) and month <= place.month }
  }

  (month, close) = try state.closes.entries().last()
  Place { month, progress: close.progress }
}

// A contract is booked in the month of its sale, or else no later than the first that's open.
pub spec fn is_booked_in_time(contract: Contract, place: Place?) -> Bool {
  sold_in = contract.sale.sold_on.year_month()
  contract.booked_in == sold_in
    or (contract.booked_in > sold_in
      and place is some(at)
      and at.month.months_until(contract.booked_in) <= 1)
}

pub spec fn is_right(id: Text, contract: Contract, curves: [CurveRow], place: Place?) -> Bool {
  opaque
  is_booked_in_time(contract, place) and terms_of(contract).books_sale_first() and match place {
    some(at) => is_up_to_date(contract, curves, at.month, at.has_reached(id, contract))
    none => contract.earned.is_empty()
  }
}

pub spec fn closes_one_at_a_time(state: State) -> Bool {
  every month: YearMonth {
    if state.closes.row(month)?.progress is not none { place_in(state)?.month == month }
  }
}

pub spec fn has_right_figures(state: State) -> Bool {
  opaque
  closes_one_at_a_time(state) and every id: Text {
    if state.contracts.row(id) is some(contract) {
      is_right(id, contract, state.curves.entries(), place_in(state))
    }
  }
}

pub proof fn new_books_have_right_figures() { claim has_right_figures(State {}) }

pub proof fn sale_keeps_figures(before: State, after: State, id: Text, contract: Contract) {
  require identical(after, State { ..before, contracts: after.contracts })
  require after.contracts.differs_only_at(before.contracts, id),
    identical(after.contracts.row(id), some(contract))
  require contract.earned.is_empty(), contract.cancellation is none
  require before.is_first_open(contract.booked_in, contract.sale.sold_on)

  claim if has_right_figures(before) { has_right_figures(after) }

  first_open_month(before, contract.booked_in, contract.sale.sold_on)
  if place_in(before) is some(at) {
    unposted_is_up_to_date(
      contract,
      before.curves.entries(),
      at.month,
      at.has_reached(id, contract),
    )
  }
}

proof fn first_open_month(state: State, month: YearMonth, date: Date) {
  require state.is_first_open(month, date)

  claim if place_in(state) is some(at) { month > at.month }
  claim month == date.year_month()
    or (place_in(state) is some(at) and at.month.months_until(month) == 1)

  if month != date.year_month() and month.plus_months(-1) is some(previous) {
    prove not state.is_open(previous)
  }
}

pub proof fn cancellation_keeps_figures(
  before: State,
  after: State,
  id: Text,
  was: Contract,
  now: Contract,
) {
  require identical(after, State { ..before, contracts: after.contracts })
  require after.contracts.differs_only_at(before.contracts, id)
  require identical(before.contracts.row(id), some(was)),
    identical(after.contracts.row(id), some(now))
  require was.cancellation is none
  require identical(terms_of(now), Terms { ..terms_of(was), cancellation: now.cancellation }),
    identical(now.earned, was.earned)
  require now.cancellation is some(canceled)
    and before.is_first_open(canceled.booked_in, canceled.date)

  claim if has_right_figures(before) { has_right_figures(after) }

  if has_right_figures(before) and now.cancellation is some(canceled) {
    prove is_right(id, was, before.curves.entries(), place_in(before))
    if place_in(before) is some(at) {
      later_cancellation_waits(was, now, before.curves.entries(), at.month, at.has_reached(id, was))
    }
  }
}

pub proof fn curve_keeps_figures(before: State, after: State) {
  require changes_only_later_refits(before, after)

  claim if has_right_figures(before) { has_right_figures(after) }

  (was, now) = (before.curves.entries(), after.curves.entries())
  prove every id: Text {
    if before.contracts.row(id) is some(contract)
        and is_right(id, contract, was, place_in(before)) {
      is_right(id, contract, now, place_in(before))
    }
  } by {
    if before.contracts.row(id) is some(contract) and place_in(before) is some(at) {
      later_curve_waits(contract, was, now, at.month, at.has_reached(id, contract))
    }
  }
}

pub proof fn beginning_keeps_figures(before: State, after: State, month: YearMonth) {
  require identical(after, State { ..before, closes: after.closes })
  require after.closes.differs_only_at(before.closes, month),
    after.closes.row(month)?.progress is some(begun) and begun.last_turn is none
  require match place_in(before) {
    some(at) => at.progress is none and at.month.months_until(month) == 1
    none => every id: Text {
      if before.contracts.row(id) is some(contract) { month <= contract.sale.sold_on.year_month() }
    }
  }

  claim if has_right_figures(before) { has_right_figures(after) }

  curves = before.curves.entries()
  prove every id: Text {
    if before.contracts.row(id) is some(contract)
        and is_right(id, contract, curves, place_in(before)) {
      is_right(id, contract, curves, place_in(after))
    }
  } by {
    if before.contracts.row(id) is some(contract) {
      match place_in(before) {
        some(at) => next_month_is_ready(contract, curves, at.month, month)
        none => unposted_is_up_to_date(contract, curves, month, false)
      }
    }
  }
}

// Whether the close of `month` has taken in the contracts with these ids, and left the rest alone.
pub spec fn has_taken_in(before: State, after: State, month: YearMonth, ids: [Text]) -> Bool {
  every id: Text {
    if ids.has(id) {
      before.contracts.row(id) is some(was)
        and after.contracts.row(id) is some(now)
        and is_taken_in(was, now, before.curves.entries(), month)
    } else {
      identical(after.contracts.row(id), before.contracts.row(id))
    }
  }
}

pub spec fn turn_in(state: State, id: Text) -> Turn? { turn_of(id, try state.contracts.row(id)) }

// Whether the close of `month` has yet to get past this contract.
pub spec fn is_waiting(state: State, id: Text, month: YearMonth, last_turn: Turn?) -> Bool {
  state.contracts.row(id) is some(contract)
    and contract.booked_in <= month
    and is_after(turn_of(id, contract), last_turn)
}

// Whether `ids` goes on from `last_turn` with no gap as far as `end`, and is empty only if no
// contract is waiting.
pub spec fn is_next_batch(
  state: State,
  month: YearMonth,
  last_turn: Turn?,
  ids: [Text],
  end: Turn?,
) -> Bool {
  end == (if ids.last() is some(last) { turn_in(state, last) } else { none }) and every id: Text {
    ids.has(id)
      == (is_waiting(state, id, month, last_turn)
        and not (end is not none and is_waiting(state, id, month, end)))
  }
}

pub proof fn batch_keeps_figures(before: State, after: State, month: YearMonth, ids: [Text]) {
  require identical(after.curves, before.curves), after.closes.differs_only_at(before.closes, month)
  require before.closes.row(month)?.progress is some(began)
    and after.closes.row(month) is some(close)
    and (close.progress is none) == ids.is_empty()
    and is_next_batch(before, month, began.last_turn, ids, close.progress?.last_turn)
  require has_taken_in(before, after, month, ids)

  claim if has_right_figures(before) { has_right_figures(after) }

  if has_right_figures(before) {
    curves = before.curves.entries()
    to = Place { month, progress: after.closes.row(month)?.progress }
    prove every id: Text {
      if after.contracts.row(id) is some(now) { is_right(id, now, curves, to) }
    } by {
      if before.contracts.row(id) is some(was) and after.contracts.row(id) is some(now) {
        // A contract that's booked later has nothing to post, so the close may end without it.
        if (ids.has(id) or was.booked_in > month) and is_up_to_date(was, curves, month, false) {
          taking_in_is_right(was, now, curves, month)
        }
      }
    }
  }
}
