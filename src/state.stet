// The stored data. This file has its tables, and the parts have its lookups and its rules.
part state/curves, state/sales, state/months, state/rules

import time { Date, YearMonth }
import server/saved_state { Tx }
import server/store
import ./access { Team }
import ./contract { Contract }
import ./curve { Curve }
import ./earning { Refit }
import ./proofs/balances { keeps_begun_months }
import ./proofs/books { has_curves_in_force, totals_add_up }
import ./proofs/progress { has_right_figures }
import ./proofs/refits { CurveRow, are_the_refit_rows, is_sorted_by_key, is_refit, refits_among }
import ./proofs/reruns { keeps_entries_due }

// The number of the month that a contract is booked in, and its id. A close takes contracts in this
// order, so any that are recorded once it has begun come after all of its own.
pub type Turn = (Int, Text)

// A proof can follow a walk over turns only if their month is an Int.
pub fn month_number(month: YearMonth) -> Int { month.year * 12 + month.month }

pub fn turn_of(id: Text, contract: Contract) -> Turn { (month_number(contract.booked_in), id) }

pub data ContractIndexes {
  sold_on: store.Index<Date>,
  sold_in_line: store.Index<(Text, Date)>,
  turn: store.Index<Turn>,
}

pub ContractIndexes is store.Indexes<Text, Contract> {
  fn add_keys(edit self, id: Text, contract: Contract) {
    @sold_on.add(contract.sale.sold_on)
    @sold_in_line.add((contract.line, contract.sale.sold_on))
    @turn.add(turn_of(id, contract))
  }
}

// How far a close has got. `last_turn` is none until its first batch.
pub data Progress { last_turn: Turn? = none }

// Earlier builds saved two more fields. A close that was saved with a `last_id` starts over, and
// passes by what it has already posted. `resume_at` was the time of the next batch, and is ignored,
// since a close no longer waits for the clock.
pub Progress is store.Row { removed = ["last_id", "resume_at"] }

// A month whose close has begun, with its totals so far. It's closed once `progress` is none.
pub data Close { progress: Progress?, contracts: Int = 0, earned: Int = 0, refunded: Int = 0 }

pub type State {
  // By product line, and the date from which the curve is in force.
  pub curves: store.Table<(Text, Date), Curve> = store.Table(),
  pub contracts: store.Table<Text, Contract, store.InMemory, ContractIndexes> = store.Table(),
  pub closes: store.Table<YearMonth, Close> = store.Table(),
}

pub State is store.Tables

pub const database = saved_state.Database<State>.new()
