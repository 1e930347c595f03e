// The month-end close. It runs in the background, a batch of contracts to each change, and saves
// its place in the same change, so after a shutdown it goes on from where it was.
//
// Its figures can't depend on when it stops or how long it takes, because its inputs are fixed as
// it begins: from then on, a sale or a cancellation is booked in a later month, and a refit has to
// be dated in one. proofs/reruns.stet proves that.
import error
import time { YearMonth }
import server/http
import server/rules
import server/store
import ./proofs/balances { keeps_every_month }
import ./proofs/books { has_totals, stored_totals, totals_add_up }
import ./proofs/progress {
  batch_keeps_figures, beginning_keeps_figures, has_right_figures, has_taken_in, is_after,
  is_next_batch, is_waiting, turn_in,
}
import ./proofs/reruns { keeps_entries_due }
import ./state { Close, Progress, State, Turn, database, month_number, turn_of }

// Begins the close of `month`, unless it has already begun.
pub fn begin(edit state: State, month: YearMonth, now: Moment) {
  // The next month can be closed once it's over, unless the one before is still closing.
  claim succeeds
    == ((old state).closes.row(month) is not none
      or (month.last_day() < time.date(now)
        and (old state).next_to_close() == month
        and (old state).month_being_closed() is none))
  claim if succeeds { state.closes.row(month) is not none }

  // A close can't be undone, so it never begins while the month still has a day to run.
  claim if (old state).closes.row(month) is none and time.date(now) <= month.last_day() {
    identical(state, old state)
  }

  claim if has_right_figures(old state) { has_right_figures(state) }
  claim keeps_entries_due(old state, state)
  claim keeps_every_month(old state, state)

  if state.closes.has(month) { return }

  if month >= time.date(now).year_month() {
    fail error.conflict("the month hasn't ended", code: "month_not_over")
  }

  next = state.next_to_close() else fail error.conflict("nothing has been sold", code: "no_sales")
  if month != next {
    fail error.conflict("months close in order, from that of the first sale", code: "out_of_order")
  }

  if state.month_being_closed() is not none {
    fail error.conflict("the month before is still closing", code: "still_closing")
  }

  state.closes.insert(month, Close { progress: Progress {} })
  proof beginning_keeps_figures(old state, state, month)
}

// A batch has to fit in one change to the store, however large its contracts have grown.
pub const max_batch_size = 1000

// An empty batch is how a close knows that it's done, so a size of 0 would leave every contract
// out.
pub type BatchSize = Size where 1 <= it <= max_batch_size

// The ids of the next contracts, among those that are booked by `month`.
fn next_batch(state: State, month: YearMonth, last_turn: Turn?, size: BatchSize) -> List<Text> {
  claim result.size <= size
  claim every id in result { is_waiting(state, id, month, last_turn) }
  claim every id in result {
    turn_in(state, id) is some(turn) and not is_after(turn, turn_in(state, result[result.size - 1]))
  }

  // Any others come after the batch, and so are left for the next.
  claim every id: Text {
    if is_waiting(state, id, month, last_turn) {
      result.has(id)
        or (result.last() is some(last) and is_waiting(state, id, month, turn_in(state, last)))
    }
  }

  next_month = month_number(month) + 1
  waiting = state.contracts.all_by(it => it.turn).after(last_turn).before(next_month)
  prove every id: Text {
    if is_waiting(state, id, month, last_turn) { waiting.rows_left().has(id) }
  }

  waiting.limit(size).keys()
}

// Takes the close of `month` through its next `batch_size` contracts.
pub fn advance(edit state: State, month: YearMonth, batch_size: BatchSize) {
  // Each batch gets past another contract that's booked by `month`, or else ends the close.
  claim (old state).closes.row(month)?.progress is some(was)
    and state.closes.row(month) is some(saved)
    and if saved.progress is some(now) {
      now.last_turn is some(turn)
        and is_waiting(old state, turn.1, month, was.last_turn)
        and turn_in(state, turn.1) == turn
    }

  claim if has_right_figures(old state) { has_right_figures(state) }
  claim keeps_entries_due(old state, state)
  claim keeps_every_month(old state, state)
  claim if totals_add_up(old state) { totals_add_up(state) }

  var close = state.closes.get(month) else panic("the close has begun")
  progress = close.progress else panic("the close hasn't ended")
  ids = next_batch(state, month, progress.last_turn, batch_size)
  last_turn =
    ids.last().map(id => turn_of(id, state.contracts.get(id) else panic("the walk just found it")))
  prove is_next_batch(state, month, progress.last_turn, ids, last_turn)
  for done, id in ids {
    invariant has_taken_in(old state, state, month, ids[..done])
    invariant if totals_add_up(old state) { has_totals(state, month, close) }
    invariant if totals_add_up(old state) {
      every other: YearMonth {
        other == month or has_totals(state, other, stored_totals(state, other))
      }
    }

    // No other month is posted.
    invariant every key: Text {
      if state.contracts.row(key) is some(later) {
        (old state).contracts.row(key) is some(earlier)
          and every posted, _ in later.earned { posted == month or earlier.earned.has(posted) }
      }
    }

    var contract = state.contracts.get(id) else panic("the walk just found it")
    if not contract.is_due(month) { continue }

    close.earned += contract.post(
      month,
      state.refits(contract.line, contract.curve_effective, month),
    )
    close.refunded += contract.refund_in(month) else 0
    close.contracts += 1
    state.contracts.put(id, contract)
  }

  close.progress = last_turn.map(turn => Progress { last_turn: turn })
  state.closes.put(month, close)
  proof batch_keeps_figures(old state, state, month, ids)
}

fn has_work() -> Bool { database.state().month_being_closed() is not none }

// Takes each close that has begun to its end, until the server stops. It waits for a close and not
// for a time, as `jobs.when_due` would, since the clock may be set back. If a batch fails, the
// server logs why and runs this again.
pub fn run(batch_size: BatchSize) {
  while store.on_sync.wait_until(forever, has_work) and not http.is_stopping() {
    http.finish_before_shutdown(() => database.change(rules.no_caller(), (state, _) => {
      if state.month_being_closed() is some(month) { advance(edit state, month, batch_size) }
    }))
  }
}
