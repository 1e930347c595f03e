// The stored data, and the rules that every change to it has to pass.
import time { Date }
import server/saved_state { Tx }
import server/store
import ./access { Team }
import ./curve { Curve }

// The name of a product line. It goes in paths and in the ledger's CSV, so it can't hold anything
// that a spreadsheet would run as a formula.
pub type Code = Text
  where is_code(it),
    "must be 1 to 100 letters, digits, dots, dashes or underscores, and begin with a letter or digit"

fn is_code(text: Str) -> Bool {
  1 <= text.size <= 100
    and (text[0].is_letter() or text[0].is_digit())
    and text.bytes.all(byte => byte.is_letter() or byte.is_digit() or byte is '.' | '-' | '_')
}

pub type State {
  // By product line, and the date from which the curve is in force.
  pub curves: store.Table<(Text, Date), Curve> = store.Table(),
}

pub State is store.Tables

pub const database = saved_state.Database<State>.new()

pub State is saved_state.Stored {
  fn rules(before: State, after: State, edit tx: Tx) {
    State { curves } = after  // A new table won't compile until it's listed here.

    by_actuary = curves.all_changes(before.curves, (_, _, _) => tx.role == Team.actuaries.role)
    tx.guard_rule("only an actuary changes a curve", by_actuary)
  }
}
