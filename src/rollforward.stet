// Unearned revenue by product line, rolled forward from month to month.
//
// Every amount comes from the contracts' terms and their lines' curves, and none from what a close
// has posted. So a month is worked out the same way before, during and after its close.
part proofs/tally

import format { Flat }
import json { Json }
import time { Date, YearMonth }
import ./contract { Contract }
import ./earning { Refit, Standing, refits_through }
import ./proofs/amounts {
  Column, adds_up_to_line, amount_due, line_due, one_more_contract, sum_due,
}
import ./proofs/figures { terms_of }
import ./proofs/progress { has_right_figures, is_right, place_in }
import ./proofs/refits { earlier_refits }
import ./refit_cache { RefitCache }
import ./state { State }

// One month's amounts, for a contract, a line or all of the lines.
pub data Amounts {
  opening_cents: Int = 0,
  sold_cents: Int = 0,
  earned_cents: Int = 0,
  refunded_cents: Int = 0,
  closing_cents: Int = 0,
  current_cents: Int = 0,
}

spec fn Amounts.at(self, column: Column) -> Int {
  match column {
    :opening => @opening_cents
    :sold => @sold_cents
    :earned => @earned_cents
    :refunded => @refunded_cents
    :closing => @closing_cents
    :current => @current_cents
  }
}

fn Amounts.plus(self, other: Amounts) -> Amounts {
  claim every column: Column { result.at(column) == @at(column) + other.at(column) }

  Amounts {
    opening_cents: @opening_cents + other.opening_cents,
    sold_cents: @sold_cents + other.sold_cents,
    earned_cents: @earned_cents + other.earned_cents,
    refunded_cents: @refunded_cents + other.refunded_cents,
    closing_cents: @closing_cents + other.closing_cents,
    current_cents: @current_cents + other.current_cents,
  }
}

fn contract_amounts(contract: Contract, month: YearMonth, standing: Standing) -> Amounts {
  is_settled = contract.cancellation is some(canceled) and canceled.booked_in < month
  if month < contract.booked_in or is_settled { return Amounts {} }

  // A sale that's reported late comes in at its whole price, and then catches up.
  price = contract.sale.price
  (opening, sold) = if month == contract.booked_in {
    (0, price)
  } else {
    (price - standing.entering, 0)
  }

  (refunded, closing, current) = match contract.refund_in(month) {
    some(refund) => (refund, 0, 0)
    none => (0, price - standing.leaving, standing.year_later - standing.leaving)
  }

  Amounts {
    opening_cents: opening,
    sold_cents: sold,
    earned_cents: opening + sold - refunded - closing,
    refunded_cents: refunded,
    closing_cents: closing,
    current_cents: current,
  }
}

// Adds the contract's amounts in each of `months` to `sums`.
fn add_contract(
  edit sums: List<Amounts>,
  state: State,
  id: Text,
  contract: Contract,
  months: [YearMonth],
  refits: [Refit],
) {
  proved require every i in 1..months.size { months[i - 1] <= months[i] }
  proved require sums.size == months.size and identical(state.contracts.row(id), some(contract))
  proved require months.last() is some(last)
    and identical(refits, terms_of(contract).refits(state.curves.entries(), last))

  claim sums.size == months.size
  claim if has_right_figures(state) {
    every at, month in months {
      every column: Column {
        sums[at].at(column)
          == (old sums)[at].at(column) + amount_due(state, contract.line, id, month, column)
      }
    }
  }

  for at, standing in contract.sale.standings(months, refits) {
    proof gives_amounts_due(state, id, contract, months[at], months[months.size - 1], standing)
    sums[at] = sums[at].plus(contract_amounts(contract, months[at], standing))
  }
}

// A line's running sums, one for each month. Only the proof keeps track of what's been `counted`.
type Tally {
  sums: List<Amounts>,
  cache: RefitCache,
  counted: ProofOnly<SpecSet<Text>> = proof_only(SpecSet<Text>()),
}

// Adds each of the line's contracts that were sold on `day`.
fn Tally.add_day(edit self, state: State, line: Text, day: Date, months: [YearMonth]) {
  proved require every i in 1..months.size { months[i - 1] <= months[i] }
  proved require @adds_up(state, line, months)
  proved require every id in @counted.keys() { state.sale_date(id, line) != day }

  claim @adds_up(state, line, months)
  claim every id: Text {
    @counted.has(id) == ((old @counted).has(id) or state.sale_date(id, line) == day)
  }

  for row in state.contracts.all_with_key(it => it.sold_in_line, (line, day)) {
    invariant @adds_up(state, line, months)
    invariant every id: Text {
      @counted.has(id)
        == ((old @counted).has(id)
          or (state.sale_date(id, line) == day and not _rest.rows_left().has(id)))
    }

    (id, contract) = (row.key(), row.value())
    prove contract.line == line
    @cache.load(state, contract, months[months.size - 1])
    add_contract(edit @sums, state, id, contract, months, @cache.refits)
    proof one_more_contract(state, line, @counted, id)
    @counted = proof_only(@counted.with_key(id))
  }
}

// The line's amounts in each of `months`.
fn line_amounts(state: State, line: Text, months: [YearMonth]) -> List<Amounts> {
  require every i in 1..months.size { months[i - 1] <= months[i] }

  claim result.size == months.size
  claim if has_right_figures(state) {
    every at, month in months {
      every column: Column {
        result[at].at(column) == line_due(state, line, month, column)
      }
    }
  }

  if months.is_empty() { return [] }

  var tally = Tally { sums: List.filled(months.size, Amounts {}), cache: RefitCache() }
  days = state.sale_days(line)
  for done, day in days {
    invariant tally.adds_up(state, line, months) and tally.covers(state, line, days[..done])

    tally.add_day(state, line, day, months)
  }

  proof adds_up_to_line(state, line, tally.counted.keys())
  tally.sums
}

pub type Status = closed | forecast
pub data LineRow { line: Text, amounts: Flat<Amounts> }
pub data MonthRows { month: YearMonth, status: Status, lines: List<LineRow>, total: Amounts }
pub data Report is Json { months: List<MonthRows> }

// Whether this has what's due for each of `lines` that has anything to show, and their total.
spec fn MonthRows.shows(self, state: State, lines: [Text]) -> Bool {
  identical(
    @lines.map(row => row.line),
    lines.filter(line => has_something_to_show(state, line, @month)),
  )
    and every column: Column {
      @total.at(column) == lines.sum(line => line_due(state, line, @month, column))
        and every row in @lines {
          row.amounts.value.at(column) == line_due(state, row.line, @month, column)
        }
    }
}

spec fn has_something_to_show(state: State, line: Text, month: YearMonth) -> Bool {
  any column: Column { line_due(state, line, month, column) != 0 }
}

fn MonthRows.add(edit self, line: Text, amounts: Amounts) {
  if amounts == Amounts {} { return }
  @lines.push(LineRow { line, amounts: Flat(amounts) })
  @total = @total.plus(amounts)
}

pub fn report(state: State, lines: [Text], months: [YearMonth]) -> Report {
  require every i in 1..months.size { months[i - 1] <= months[i] }

  claim result.months.size == months.size
  claim every at, rows in result.months {
    rows.month == months[at] and (rows.status is :closed) == (state.stage_of(rows.month) is :closed)
  }

  claim if has_right_figures(state) {
    every rows in result.months { rows.shows(state, lines) }
  }

  var rows = months.map(month => MonthRows {
    month,
    status: if state.stage_of(month) is :closed { :closed } else { :forecast },
    lines: [],
    total: Amounts {},
  })

  for done, line in lines {
    invariant if has_right_figures(state) {
      every each_month in rows { each_month.shows(state, lines[..done]) }
    }

    for at, amounts in line_amounts(state, line, months) {
      invariant if has_right_figures(state) {
        every i in 0..rows.size {
          rows[i].shows(state, if i < at { lines[..done + 1] } else { lines[..done] })
        }
      }

      rows[at].add(line, amounts)
    }
  }

  Report { months: rows }
}
