// Lookups of how far the months' closes have got. Code asks for a month's `stage_of`, and claims
// can also say that it `is_open` or `is_final`.
part of state

// A month is open until its close begins, and closed once that has finished. The months before the
// first close have none of their own, and go through the stages with that one.
pub type Stage = open | closing | closed

pub spec fn State.is_open(self, month: YearMonth) -> Bool {
  every (begun, _) in @closes.entries() { begun < month }
}

// Whether no close has anything more to post to `month`. That's so of each closed month, and of
// those before the first close as soon as it begins.
pub spec fn State.is_final(self, month: YearMonth) -> Bool {
  not @is_open(month) and @closes.row(month)?.progress is none
}

pub fn State.stage_of(self, month: YearMonth) -> Stage {
  claim (result is :open) == @is_open(month)
  claim (result is :closed) == any later: YearMonth {
    later >= month and @closes.row(later) is some(close) and close.progress is none
  }

  has_begun = @latest_close() is some(latest) and month <= latest
  if not has_begun { return :open }

  has_finished = @closes.all().from(month).any(row => row.value().progress is none)
  if has_finished { :closed } else { :closing }
}

fn State.latest_close(self) -> YearMonth? {
  claim if result is some(latest) { @closes.row(latest) is not none }
  claim every month: YearMonth {
    if @closes.row(month) is not none { result is some(latest) and month <= latest }
  }

  @closes.all().reversed().first().map(row => row.key())
}

fn month_after(month: YearMonth) -> YearMonth {
  claim month.months_until(result) == 1

  month.plus_months(1) else panic("a month has ended before it's closed")
}

// The month after the latest close, or else that of the earliest sale. It's none until something
// has been sold.
pub fn State.next_to_close(self) -> YearMonth? {
  claim if result is some(next) { @is_open(next) }
  claim if any begun: YearMonth { @closes.row(begun) is not none } {
    result is some(next) and any latest: YearMonth {
      @closes.row(latest) is not none and latest.months_until(next) == 1
    }
  } else {
    every id: Text {
      if @contracts.row(id) is some(contract) {
        result is some(next) and next <= contract.sale.sold_on.year_month()
      }
    }
  }

  if @latest_close() is some(latest) { return month_after(latest) }

  earliest = @contracts.all_by(it => it.sold_on).limit(1).values()
  earliest.first().map(contract => contract.sale.sold_on.year_month())
}

pub fn State.month_being_closed(self) -> YearMonth? {
  latest = try @latest_close()
  if @closes.get(latest)?.progress is not none { latest } else { none }
}

// Whether `month` is the first that's open, counting from that of `date`.
pub spec fn State.is_first_open(self, month: YearMonth, date: Date) -> Bool {
  month >= date.year_month() and @is_open(month) and every earlier: YearMonth {
    if date.year_month() <= earlier < month { not @is_open(earlier) }
  }
}

// The month whose close takes in something that happened on `date`, and is being recorded now.
// That's its own month, unless that close has already begun.
pub fn State.booking_month(self, date: Date) -> YearMonth {
  claim @is_first_open(result, date)

  month = date.year_month()
  if @latest_close() is some(latest) and month <= latest { month_after(latest) } else { month }
}
