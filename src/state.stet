// The stored data, and the rules that every change to it has to pass.
import time { Date }
import server/saved_state { Tx }
import server/store
import ./access { Team }
import ./contract { Contract }
import ./curve { Curve }

// A contract's id, or a product line's name. It goes in paths and in the ledger's CSV, so it can't
// hold anything that a spreadsheet would run as a formula.
pub type Code = Text
  where is_code(it),
    "must be 1 to 100 letters, digits, dots, dashes or underscores, and begin with a letter or digit"

fn is_code(text: Str) -> Bool {
  1 <= text.size <= 100
    and (text[0].is_letter() or text[0].is_digit())
    and text.bytes.all(byte => byte.is_letter() or byte.is_digit() or byte is '.' | '-' | '_')
}

pub data ContractIndexes { sold_in_line: store.Index<(Text, Date)> }

pub ContractIndexes is store.Indexes<Text, Contract> {
  fn add_keys(edit self, _id: Text, contract: Contract) {
    @sold_in_line.add((contract.line, contract.sale.sold_on))
  }
}

pub type State {
  // By product line, and the date from which the curve is in force.
  pub curves: store.Table<(Text, Date), Curve> = store.Table(),
  pub contracts: store.Table<Text, Contract, store.InMemory, ContractIndexes> = store.Table(),
}

pub State is store.Tables

pub const database = saved_state.Database<State>.new()

// Returns the line's curve on `date`, and the date on which it took effect.
pub fn State.curve_in_force(self, line: Str, date: Date) -> (Date, Curve)? {
  row = try @curves.all().under(line).through((line, date)).reversed().first()
  (row.key().1, row.value())
}

pub fn State.has_sale_since(self, line: Str, date: Date) -> Bool {
  @contracts.all_by(it => it.sold_in_line).under(line).from((line, date)).first() is not none
}

pub State is saved_state.Stored {
  fn rules(before: State, after: State, edit tx: Tx) {
    State { curves, contracts } = after  // A new table won't compile until it's listed here.

    by_actuary = curves.all_changes(before.curves, (_, _, _) => tx.role == Team.actuaries.role)
    tx.guard_rule("only an actuary changes a curve", by_actuary)

    after_sales = curves.all_changes(before.curves, ((line, effective), _, _) => {
      not before.has_sale_since(line, effective)
    })

    tx.guard_rule("the curve in force at a sale never changes", after_sales)

    sold_properly = contracts.all_changes(before.contracts, (_, was, now) => {
      if was is none and now is some(new) {
        tx.role == Team.sales.role
          and after.curve_in_force(new.line, new.sale.sold_on)
            == some((new.curve_effective, new.sale.curve))
      } else {
        true
      }
    })

    tx.guard_rule("a contract is added by sales, with the curve in force", sold_properly)

    terms_kept = contracts.all_changes(before.contracts, (_, was, now) => {
      earlier = was else return true
      now is some(later) and later.has_terms_of(earlier)
    })

    tx.guard_rule("a contract is never removed, and its terms never change", terms_kept)
  }
}
