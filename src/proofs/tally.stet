// The steps that tie the sums in rollforward.stet to the amounts that are due.
part of rollforward

proof fn gives_amounts_due(
  state: State,
  id: Text,
  contract: Contract,
  month: YearMonth,
  last: YearMonth,
  standing: Standing,
) {
  require identical(state.contracts.row(id), some(contract)), month <= last
  require contract.sale.stands_at(
    standing,
    month,
    refits_through(terms_of(contract).refits(state.curves.entries(), last), month),
  )

  claim if has_right_figures(state) {
    every column: Column {
      contract_amounts(contract, month, standing).at(column)
        == amount_due(state, contract.line, id, month, column)
    }
  }

  earlier_refits(state.curves.entries(), contract.line, contract.curve_effective, month, last)
  prove if has_right_figures(state) {
    is_right(id, contract, state.curves.entries(), place_in(state))
  }
}

spec fn are_sums_of(
  sums: [Amounts],
  state: State,
  line: Text,
  ids: [Text],
  months: [YearMonth],
) -> Bool {
  sums.size == months.size
    and if has_right_figures(state) {
      every at, month in months {
        every column: Column {
          sums[at].at(column) == sum_due(state, line, ids, month, column)
        }
      }
    }
}

// Whether the sums are those of the contracts that were counted, and the cache is fit to use.
spec fn Tally.adds_up(self, state: State, line: Text, months: [YearMonth]) -> Bool {
  are_sums_of(@sums, state, line, @counted.keys(), months)
    and months.last() is some(last)
    and @cache.is_for(state, line, last)
}

// Whether it has counted just the line's sales on `days`.
spec fn Tally.covers(self, state: State, line: Text, days: [Date]) -> Bool {
  every id: Text {
    @counted.has(id) == (state.sale_date(id, line) is some(sold_on) and days.has(sold_on))
  }
}
