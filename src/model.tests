// Compares the server with a plain model of SPEC.md and NOTES.md, which calls none of its code.
import random
import server/scenarios
import ./scenes { cancel, close, schedule_rows, sell, upload, with_server }

with scenarios

// A month of 2026, and a day of it.
type Day = (Int, Int)

fn show(day: Day) -> Text { "{show_month(day.0)}-{day.1.zero_pad(2)}" }
fn show_month(month: Int) -> Text { "2026-{month.zero_pad(2)}" }

data Fit { effective: Day, points: List<Int> }

fn Fit.share(self, age: Int) -> Int {
  if age == 0 { 0 } else { @points[min(age, @points.size) - 1] }
}

data Policy {
  id: Text,
  price: Int,
  sold: Day,
  fit: Fit,
  first_month: Int,
  total: Int = 0,
  refund: Int? = none,
  last_month: Int? = none,
}

// Counts the anniversaries up to `day`.
fn Policy.age_on(self, day: Day) -> Int {
  var age = 0
  while (@sold.0 + age + 1, @sold.1) <= day { age += 1 }
  age
}

data Books { fits: List<Fit> = [], policies: List<Policy> = [], open_month: Int = 1 }

fn Books.fit_on(self, day: Day) -> Fit {
  @fits.filter(fit => fit.effective <= day).max_by(fit => fit.effective)
    else panic("there's a first")
}

// Goes through the months one by one, and starts afresh whenever the curve has changed.
fn Books.earned(self, policy: Policy, last_month: Int) -> Int {
  var fit = copy policy.fit, total = 0, base_total = 0, base_share = 0
  for month in policy.sold.0..=last_month {
    (age_before, age) = (policy.age_on((month, 1)), policy.age_on((month + 1, 1)))
    if @fit_on((month, 31)) != fit {
      fit = @fit_on((month, 31))
      base_total = total
      base_share = fit.share(age_before)
    }

    if age == age_before { continue }
    (share, left) = (fit.share(age) - base_share, 1_000_000 - base_share)
    total = if left == 0 {
      policy.price
    } else {
      base_total + (policy.price - base_total) * share / left
    }
  }

  total
}

fn Books.upload(edit self, fit: Fit) {
  is_allowed =
    fit.effective.0 >= @open_month and @policies.all(policy => policy.sold < fit.effective)
  status = upload("fans", show(fit.effective), fit.points).status()
  expect if is_allowed { status is 200 | 201 } else { status == 409 }
  if is_allowed {
    @fits.retain(other => other.effective != fit.effective)
    @fits.push(fit)
  }
}

fn Books.sell(edit self, price: Int, sold: Day) {
  id = "F-{@policies.size.zero_pad(3)}"
  expect sell(id, "fans", price, show(sold)).status() == 201
  @policies.push(Policy {
    id,
    price,
    sold,
    fit: @fit_on(sold),
    first_month: max(sold.0, @open_month),
  })
}

fn Books.cancel(edit self, at: Int, day: Day) {
  edit policy = @policies[at]
  reply = cancel(policy.id, show(day))
  if policy.refund is not none {
    expect reply.status() == 409
    return
  }

  if day < policy.sold {
    expect reply.status() == 422
    return
  }

  refund = policy.price - policy.price * policy.fit.share(policy.age_on(day)) / 1_000_000
  expect reply.int_at("cancellation.refund_cents") == refund
  policy.refund = refund
  policy.last_month = max(day.0, @open_month)
}

// Returns the schedule's rows.
fn Books.close(edit self) -> List<Text> {
  month = @open_month
  var rows = List<Text>(), month_total = 0
  for at in 0..@policies.size {
    policy = copy @policies[at]
    is_last = policy.last_month == month
    is_over = policy.total == policy.price and month > policy.first_month and not is_last
    if month < policy.first_month or is_over or (policy.last_month is some(last) and last < month) {
      continue
    }

    refund = if is_last { policy.refund else panic("it's canceled") } else { 0 }
    total = if is_last { policy.price - refund } else { @earned(policy, month) }
    expect is_last or total >= policy.total
    figures = [policy.price, total - policy.total, refund, total, policy.price - total - refund]
    rows.push("{show_month(month)},{policy.id},fans,{figures.map(cents => "{cents}").join(",")}")
    month_total += total - policy.total
    @policies[at].total = total
  }

  expect close(show_month(month)).int_at("totals.earned_cents") == month_total
  expect schedule_rows(show_month(month)) == rows
  @open_month += 1
  rows
}

// A day near the open month, in the first half of the year.
fn any_day(edit rng: random.Rng, open_month: Int) -> Day {
  month = (open_month + rng.below(4) - 2).clamp(1, 6)
  (month, [1, 15, [31, 28, 31, 30, 31, 30][month - 1]][rng.below(3)])
}

fn any_points(edit rng: random.Rng) -> List<Int> {
  points = List.filled_by(
    rng.below(5),
    _ => [0, 1_000_000, rng.below(1_000_000), rng.below(1_000_000)][rng.below(4)],
  )
  points.sorted() + [1_000_000]
}

test "the server agrees with a plain model, and every cent is accounted for" (seed: u64) {
  set_time_limit(120s)
  with_server(() => {
    var rng = random.new(seed), books = Books {}, schedules = List<List<Text>>()
    books.upload(Fit { effective: (1, 1), points: any_points(edit rng) })
    books.sell(1000, (1, 1))
    while books.open_month <= 12 {
      day = any_day(edit rng, books.open_month)
      match if books.open_month > 6 { 0 } else { rng.below(6) } {
        0 => schedules.push(books.close())
        1 | 2 => books.upload(Fit { effective: day, points: any_points(edit rng) })
        3 | 4 => books.sell([0, 1, 9999, 10_000_000_000][rng.below(4)], day)
        else => books.cancel(rng.below(books.policies.size), day)
      }
    }

    for policy in books.policies { expect policy.total + (policy.refund else 0) == policy.price }
    for at, rows in schedules { expect schedule_rows(show_month(at + 1)) == rows }
  })
}
