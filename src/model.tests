// Compares the server with a plain model of SPEC.md and NOTES.md, which calls none of its code, and
// has a calendar of its own.
import random
import server/scenarios { kill, power_loss, set_disk_fault, start }
import ./scenes {
  accountant, cancel, close, expect_refusal, json_rows, preview, remove, report_rows, schedule_rows,
  sell, start_close, upload, with_server,
}

with scenarios

// Months are counted from January of the year 0.
fn month_number(year: Int, month: Int) -> Int { year * 12 + month - 1 }

// A month, and a day of it.
type Day = (Int, Int)

fn show(day: Day) -> Text { "{show_month(day.0)}-{day.1.zero_pad(2)}" }
fn show_month(month: Int) -> Text { "{month / 12}-{(month % 12 + 1).zero_pad(2)}" }

fn days_in(month: Int) -> Int {
  year = month / 12
  is_leap = year % 4 == 0 and (year % 100 != 0 or year % 400 == 0)
  [31, if is_leap { 29 } else { 28 }, 31, 30, 31, 30, 31, 31, 30, 31, 30, 31][month % 12]
}

data Fit { line: Text, effective: Day, points: List<Int> }

fn Fit.share(self, age: Int) -> Int {
  if age == 0 { 0 } else { @points[min(age, @points.size) - 1] }
}

data Policy {
  id: Text,
  price: Int,
  sold: Day,
  fit: Fit,
  first_month: Int,
  total: Int = 0,
  refund: Int? = none,
  last_month: Int? = none,
}

// Counts the anniversaries up to `day`.
fn Policy.age_on(self, day: Day) -> Int {
  var age = 0
  while (@sold.0 + age + 1, @sold.1) <= day { age += 1 }
  age
}

data Posting { line: Text, earned: Int, refunded: Int }

// A month's figures, as of the moment when its close began.
data Figures {
  month: Int,
  rows: List<Text> = [],
  postings: List<Posting> = [],
  earned: Int = 0,
  refunded: Int = 0,
}

// Waits for the month's close to finish, and compares all that it reports.
fn Figures.compare(self) {
  reply = close(show_month(@month))
  expect reply.int_at("totals.contracts") == @rows.size
  expect reply.int_at("totals.earned_cents") == @earned
  expect reply.int_at("totals.refunded_cents") == @refunded
  expect schedule_rows(show_month(@month)) == @rows
}

data Books {
  fits: List<Fit> = [],
  policies: List<Policy> = [],
  closes: List<Figures> = [],
  interrupted_closes: Int = 0,
  removed_ids: List<Text> = [],
  refused_removals: Set<Text> = Set(),  // their codes
}

fn Books.fit_on(self, line: Str, day: Day) -> Fit? {
  @fits.filter(fit => fit.line == line and fit.effective <= day).max_by(fit => fit.effective)
}

// The month that takes in what's reported now, and happened on `day`.
fn Books.open_month_for(self, day: Day) -> Int {
  if @closes.last() is some(latest) { max(day.0, latest.month + 1) } else { day.0 }
}

fn Books.next_to_close(self) -> Int {
  first_sale = @policies.map(policy => policy.sold).min() else panic("something was sold")
  @open_month_for(first_sale)
}

// Goes through the months one by one, and starts afresh whenever the curve has changed.
fn Books.earned(self, policy: Policy, last_month: Int) -> Int {
  var fit = copy policy.fit, total = 0, base_total = 0, base_share = 0
  for month in policy.sold.0..=last_month {
    (age_before, age) = (policy.age_on((month, 1)), policy.age_on((month + 1, 1)))
    in_force = @fit_on(fit.line, (month, 31)) else panic("it had one at the sale")
    if in_force != fit {
      fit = in_force
      base_total = total
      base_share = fit.share(age_before)
    }

    if age == age_before { continue }
    (share, left) = (fit.share(age) - base_share, 1_000_000 - base_share)
    total = if left == 0 {
      policy.price
    } else {
      base_total + (policy.price - base_total) * share / left
    }
  }

  total
}

fn Books.upload(edit self, fit: Fit) {
  is_open = @open_month_for(fit.effective) == fit.effective.0
  is_allowed = @policies.all(policy => {
    policy.fit.line != fit.line or (is_open and policy.sold < fit.effective)
  })

  has_curve = @fits.any(other => other.line == fit.line)
  (first, last) = (fit.effective.0 - 1, fit.effective.0 + 3)
  previewed = preview(fit.line, show(fit.effective), fit.points, span(first, last))
  expect previewed.status() == if not has_curve { 404 } else if is_allowed { 200 } else { 409 }

  status = upload(fit.line, show(fit.effective), fit.points).status()
  expect if is_allowed { status is 200 | 201 } else { status == 409 }
  if not is_allowed { return }

  before = @rollforward([fit.line], first, last)
  @fits.retain(other => other.line != fit.line or other.effective != fit.effective)
  @fits.push(fit)
  if has_curve {
    expect without_status(json_rows(previewed, "before.months")) == before
    expect without_status(json_rows(previewed, "after.months"))
      == @rollforward([fit.line], first, last)
  }
}

fn Books.sell(edit self, id: Str, line: Str, price: Int, sold: Day) {
  reply = sell(id, line, price, show(sold))
  if @policies.any(policy => policy.id == id) {
    expect reply.status() == 409
    return
  }

  fit = @fit_on(line, sold) else {
    expect reply.status() == 422
    return
  }

  first_month = @open_month_for(sold)
  expect reply.status() == 201
  expect reply.text_at("curve_effective") == show(fit.effective)
  expect reply.text_at("booked_in") == show_month(first_month)
  @policies.push(Policy { id, price, sold, fit, first_month })
  @policies.sort_by(policy => policy.id[..])
}

fn Books.cancel(edit self, at: Int, day: Day) {
  last_month = @open_month_for(day)
  edit policy = @policies[at]
  reply = cancel(policy.id, show(day))
  if policy.refund is not none {
    expect reply.status() == 409
    return
  }

  if day < policy.sold {
    expect reply.status() == 422
    return
  }

  refund = policy.price - policy.price * policy.fit.share(policy.age_on(day)) / 1_000_000
  expect reply.int_at("cancellation.refund_cents") == refund
  expect reply.text_at("cancellation.booked_in") == show_month(last_month)
  policy.refund = refund
  policy.last_month = last_month
}

// A sale is forgotten, unless that would take a row out of a month's schedule, or lose a refund.
fn Books.remove(edit self, at: Int) {
  id = copy @policies[at].id
  reply = remove(id)
  if @closes.any(figures => figures.rows.any(row => row.contains(",{id},"))) {
    expect_refusal(reply, 409, "month_closed")
    @refused_removals.add("month_closed")
    return
  }

  if @policies[at].refund is not none {
    expect_refusal(reply, 409, "already_canceled")
    @refused_removals.add("already_canceled")
    return
  }

  expect reply.status() == 200
  mistake = @policies.remove(at)
  expect reply.int_at("price_cents") == mistake.price
  @removed_ids.push(id)

  // The other steps need a sale, so the only one is entered again.
  if @policies.is_empty() { @sell(id, mistake.fit.line, mistake.price, mistake.sold) }
  expect accountant().get("/months").text_at("next_to_close") == show_month(@next_to_close())
}

fn Books.close_next_month(edit self) {
  month = @next_to_close()
  var figures = Figures { month }
  for at in 0..@policies.size {
    policy = copy @policies[at]
    is_last = policy.last_month == month
    is_over = policy.total == policy.price and month > policy.first_month and not is_last
    if month < policy.first_month or is_over or (policy.last_month is some(last) and last < month) {
      continue
    }

    refund = if is_last { policy.refund else panic("it's canceled") } else { 0 }
    total = if is_last { policy.price - refund } else { @earned(policy, month) }
    expect is_last or total >= policy.total
    amounts = [policy.price, total - policy.total, refund, total, policy.price - total - refund]
    cells = amounts.map(cents => "{cents}").join(",")
    figures.rows.push("{show_month(month)},{policy.id},{policy.fit.line},{cells}")
    figures.postings.push(Posting {
      line: policy.fit.line,
      earned: total - policy.total,
      refunded: refund,
    })

    figures.earned += total - policy.total
    figures.refunded += refund
    @policies[at].total = total
  }

  @closes.push(figures)
}

// The model closes a month all at once, while the server's close goes on under the steps that
// follow.
fn Books.begin_close(edit self) {
  if @closes.last() is some(latest) { latest.compare() }

  month = @next_to_close()
  @close_next_month()
  expect start_close(show_month(month)).status() == 202
  @compare_rollforward(month - 2, month + 3)
}

// What the line's contracts would earn in the year after `month`, had nothing happened since.
fn Books.current(self, line: Str, month: Int) -> Int {
  then = Books { fits: @fits.filter(fit => fit.effective.0 <= month) }
  @policies
    .filter(policy => policy.fit.line == line and policy.first_month <= month)
    .filter(policy => not (policy.last_month is some(last) and last <= month))
    .sum(policy => then.earned(policy, month + 12) - then.earned(policy, month))
}

// Forecasts by closing the months in a copy of the books, and keeps a running balance from the
// first close.
fn Books.rollforward(self, names: [Str], first: Int, last: Int) -> List<Text> {
  if @policies.is_empty() { return [] }
  var future = copy self, rows = List<Text>(), balances = Map<Text, Int>()
  while future.next_to_close() <= last { future.close_next_month() }
  for figures in future.closes {
    month = figures.month
    for line in names {
      opening = balances.get(line) else 0
      sold = @policies
        .filter(policy => policy.fit.line == line and policy.first_month == month)
        .sum(policy => policy.price)
      postings = figures.postings.filter(posting => posting.line == line)
      (earned, refunded) = (postings.sum(one => one.earned), postings.sum(one => one.refunded))
      closing = opening + sold - earned - refunded
      balances[line] = closing
      if month < first or month > last { continue }

      amounts = [opening, sold, earned, refunded, closing, @current(line, month)]
      expect 0 <= amounts[5] <= closing
      if amounts.any(cents => cents != 0) {
        rows.push("{show_month(month)},{line},{amounts.map(cents => "{cents}").join(",")}")
      }
    }
  }

  rows
}

fn span(first: Int, last: Int) -> Text { "first={show_month(first)}&last={show_month(last)}" }

// The model doesn't know when the server's close finishes.
fn without_status(rows: [Text]) -> List<Text> {
  rows.map(row => row.replace(",closed,", ",").replace(",forecast,", ","))
}

fn Books.compare_rollforward(self, first: Int, last: Int) {
  expect without_status(report_rows(span(first, last))) == @rollforward(lines, first, last)
}

fn Books.restart(edit self, cuts_power: Bool) {
  if accountant().get("/months").contains(`"closing"`) { @interrupted_closes += 1 }
  if cuts_power { power_loss() } else { kill() }
  start([])
}

// Whether a later close would still have something to post.
fn Books.is_unfinished(self) -> Bool {
  next = @next_to_close()
  @policies.any(policy => match policy.last_month {
    some(last) => last >= next
    none => policy.first_month >= next or policy.total < policy.price
  })
}

// Their keys are next to each other, so a lookup that overshoots one finds another's curve.
const lines: List<Str> = ["fan", "fans", "fans-2"]

// A day near `month`, and usually one that some months lack.
fn any_day(edit rng: random.Rng, month: Int) -> Day {
  near = month + rng.below(4) - 2
  (near, min([1, 15, 28, 29, 30, 31][rng.below(6)], days_in(near)))
}

// A few curves last over a year.
fn any_points(edit rng: random.Rng) -> List<Int> {
  if rng.below(8) == 0 { return List.filled_by(13, age => age * 70_001) + [1_000_000] }

  points = List.filled_by(
    rng.below(5),
    _ => [0, 1_000_000, rng.below(1_000_000), rng.below(1_000_000)][rng.below(4)],
  )
  points.sorted() + [1_000_000]
}

fn Books.take_any_step(edit self, edit rng: random.Rng) {
  day = any_day(edit rng, @next_to_close())
  line = lines[rng.below(lines.size)]
  match rng.below(12) {
    0 => @begin_close()
    1 | 2 | 3 => @upload(Fit { line, effective: day, points: any_points(edit rng) })
    4 | 5 | 6 => {
      // The letter keeps the order of the ids apart from that of the sales. After a removal, the
      // number comes round again.
      id = "{["A", "M", "Z"][rng.below(3)]}-{@policies.size}"
      @sell(id, line, [0, 1, 9999, 10_000_000_000][rng.below(4)], day)
    }
    7 | 8 => @cancel(rng.below(@policies.size), day)
    9 | 10 => @remove(rng.below(@policies.size))
    else => @restart(cuts_power: rng.below(2) == 0)
  }
}

// Does business for six months from November of `year`, and closes months until nothing is left.
fn run_books(seed: u64, year: Int) -> Books {
  var rng = random.new(seed), books = Books {}
  opening: Day = (month_number(year, 11), 1)
  set_disk_fault(:slow(200ms))  // so that a close lasts for several steps
  books.upload(Fit { line: "fans", effective: opening, points: any_points(edit rng) })
  books.sell("M", "fans", 1000, opening)
  while books.next_to_close() < opening.0 + 6 { books.take_any_step(edit rng) }

  // Nothing more is recorded, so the closes have to give what's forecast now.
  whole_time = span(opening.0 - 12, opening.0 + 36)
  forecast = report_rows(whole_time)
  while books.is_unfinished() { books.begin_close() }
  books.begin_close()  // This one has to be empty.

  for figures in books.closes { figures.compare() }
  books.compare_rollforward(opening.0 - 12, opening.0 + 36)
  expect report_rows(whole_time) == forecast.map(row => row.replace(",forecast,", ",closed,"))
  expect books.closes.sum(figures => figures.earned + figures.refunded)
    == books.policies.sum(policy => policy.price)
  for policy in books.policies {
    expect policy.total + (policy.refund else 0) == policy.price
    expect accountant().get("/contracts/{policy.id}").int_at("earned_cents") == policy.total
  }

  books
}

test "the server agrees with a plain model, and every cent is accounted for" (seed: u64) {
  set_time_limit(120s)

  // The February that follows has a leap day in 2024 and 2000, and dates before 1970 are negative.
  year = [2023, 2024, 1999, 1969][Int(seed % 4)]
  with_server(() => { _ = run_books(seed, year) })
}

test "some of the model's books have a leap day, several lines and an interrupted close" {
  set_time_limit(120s)
  with_server(() => {
    books = run_books(3, 2023)
    expect books.policies.any(policy => policy.sold == (month_number(2024, 2), 29))
    expect lines.all(line => books.policies.any(policy => policy.fit.line == line))
    expect books.interrupted_closes > 0
  })
}

test "some of the model's books have each kind of refused removal, and a removed id that's used again" {
  set_time_limit(120s)
  with_server(() => {
    books = run_books(2, 2023)
    expect books.refused_removals == Set.of(["month_closed", "already_canceled"])
    expect books.policies.any(policy => policy.id != "M" and books.removed_ids.has(policy.id))
  })
}
