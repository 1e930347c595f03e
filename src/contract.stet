// A service contract. Only this module can change one.
import time { Date }
import server/store
import ./earning { Sale }

pub type Contract {
  pub readonly line: Text,
  pub readonly sale: Sale,
  pub readonly curve_effective: Date,  // Which of the line's curves `sale` has.
}

pub Contract is Equal
pub Contract is store.Row

pub fn Contract.new(take line: Text, take sale: Sale, curve_effective: Date) -> Contract {
  Contract { line, sale, curve_effective }
}

pub fn Contract.has_terms_of(self, other: Contract) -> Bool {
  @line == other.line and @sale == other.sale and @curve_effective == other.curve_effective
}
