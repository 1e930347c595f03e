// The refits that were last looked up. In order of sale, a line's contracts with the same curve
// come together, so they can share one lookup.
import time { Date, YearMonth }
import ./contract { Contract }
import ./earning { Refit }
import ./proofs/refits { refits_among }
import ./state { State }

// Use one cache for one line, up to one month, in books that don't change.
pub type RefitCache {
  pub readonly curve_effective: Date? = none,
  pub readonly refits: List<Refit> = [],
}

pub fn RefitCache.new() -> RefitCache { RefitCache {} }

pub spec fn RefitCache.is_for(self, state: State, line: Text, last: YearMonth) -> Bool {
  if @curve_effective is some(effective) {
    identical(@refits, refits_among(state.curves.entries(), line, effective, last))
  } else {
    true
  }
}

// Makes `refits` those of the contract, up to the end of `last`.
pub fn RefitCache.load(edit self, state: State, contract: Contract, last: YearMonth) {
  proved require @is_for(state, contract.line, last)

  claim @is_for(state, contract.line, last) and @curve_effective == contract.curve_effective

  if @curve_effective == contract.curve_effective { return }
  @refits = state.refits(contract.line, contract.curve_effective, last)
  @curve_effective = contract.curve_effective
}
