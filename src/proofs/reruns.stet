// A close that's interrupted and rerun gives the figures of an uninterrupted one. They're fixed as
// it begins, and it ends with those, whatever its batches were and whatever was saved between them.
import time { YearMonth }
import ../state { State }
import ./books { earned_in, refunded_in }
import ./cents { close_leaves_none_out }
import ./figures { Terms, terms_of }
import ./progress { has_right_figures }
import ./refits { CurveRow, changes_only_later_refits }

// What a month's schedule has for one contract.
pub spec data Entry { earned: Int, refunded: Int }

pub spec fn entry_for(terms: Terms, curves: [CurveRow], month: YearMonth) -> Entry? {
  opaque
  if not terms.is_listed(curves, month) { return none }

  Entry {
    earned: terms.total_after(curves, month) - terms.total_before(curves, month),
    refunded: if terms.cancellation is some(canceled) and canceled.booked_in == month {
      canceled.refund
    } else {
      0
    },
  }
}

// What the close of `month` has to give. It reads neither the closes nor anything that they posted.
pub spec fn entry_due(state: State, id: Text, month: YearMonth) -> Entry? {
  entry_for(terms_of(try state.contracts.row(id)), state.curves.entries(), month)
}

// What it has given.
pub spec fn entry_posted(state: State, id: Text, month: YearMonth) -> Entry? {
  contract = try state.contracts.row(id)
  if not contract.earned.has(month) { return none }

  Entry { earned: earned_in(contract, month), refunded: refunded_in(contract, month) }
}

// Whether each month whose close had begun is still due the same figures.
pub spec fn keeps_entries_due(before: State, after: State) -> Bool {
  every month: YearMonth {
    if not before.is_open(month) {
      not after.is_open(month)
        and every id: Text { entry_due(after, id, month) == entry_due(before, id, month) }
    }
  }
}

// So what `State.rules` has proved of one change is true of any number of them.
pub proof fn holds_across_changes(first: State, second: State, third: State) {
  require keeps_entries_due(first, second), keeps_entries_due(second, third)

  claim keeps_entries_due(first, third)
}

// `begun` is the data just after a close began, and `ended` is the data at any time after it ended.
// The right side doesn't mention `ended`, so every run from `begun` gives the same figures.
pub proof fn any_run_gives_the_same_figures(
  begun: State,
  ended: State,
  id: Text,
  month: YearMonth,
) {
  require not begun.is_open(month), keeps_entries_due(begun, ended)
  require has_right_figures(ended), ended.is_final(month)

  claim entry_posted(ended, id, month) == entry_due(begun, id, month)

  if ended.contracts.row(id) is some(contract) { close_leaves_none_out(ended, id, contract, month) }
}

pub proof fn curve_keeps_entries(before: State, after: State) {
  require changes_only_later_refits(before, after)

  claim keeps_entries_due(before, after)
}
