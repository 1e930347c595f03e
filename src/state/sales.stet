// Lookups of a product line's sales.
part of state

pub spec fn State.sale_date(self, id: Text, line: Text) -> Date? {
  contract = try @contracts.row(id)
  if contract.line == line { contract.sale.sold_on } else { none }
}

// Each day on which the line had a sale, in order. This walks all of the line's contracts, and only
// for the proof's sake. A report could add them up in one walk, but the prover knows that no row
// comes twice only in the walk of a single index key, so `line_amounts` goes day by day.
pub fn State.sale_days(self, line: Text) -> List<Date> {
  claim every id: Text {
    if @sale_date(id, line) is some(day) { result.has(day) }
  }

  claim result.all_distinct(day => day)

  var days = Set<Date>()
  for row in @contracts.all_by(it => it.sold_in_line).under(line) {
    invariant every id: Text {
      if @sale_date(id, line) is some(day) { days.has(day) or _rest.rows_left().has(id) }
    }

    days.add(row.value().sale.sold_on)
  }

  days.keys()
}

fn State.last_sale(self, line: Text) -> Date? {
  claim result is none or any id: Text { @sale_date(id, line) == result }
  claim every id: Text {
    if @contracts.row(id) is some(contract) and contract.line == line {
      result is some(last) and contract.sale.sold_on <= last
    }
  }

  latest = @contracts.all_by(it => it.sold_in_line).under(line).reversed().limit(1).values()
  prove every contract in latest { contract.line == line }
  latest.first().map(contract => contract.sale.sold_on)
}

pub fn State.has_sales(self, line: Text) -> Bool {
  claim result == any id: Text { @sale_date(id, line) is not none }

  @last_sale(line) is not none
}

pub fn State.has_sale_since(self, line: Text, date: Date) -> Bool {
  claim result == any id: Text { @sale_date(id, line) is some(sold_on) and sold_on >= date }

  @last_sale(line) is some(last) and last >= date
}
