// These tests break each rule in `State.rules` on purpose. The routes never do, so nothing else
// would notice if a rule were weakened or removed.
import sim
import ./closing
import ./earning { Cents, Sale }
import ./samples { curve_of, date, month_of }

fn washer(booked_in: Str, price: Cents = 1000, points: [Int] = [400_000, 1_000_000]) -> Contract {
  sale = Sale { price, sold_on: date("2026-01-01"), curve: curve_of(points) }
  Contract("washers", sale, date("2025-01-01"), month_of(booked_in))
}

const now = Moment.from_seconds(1_800_000_000)  // in January 2027

// January 2026 is closed. W-1 earned 400 in it, and W-2 was canceled.
fn books() -> State {
  var state = State {}
  state.curves.put(("washers", date("2025-01-01")), curve_of([400_000, 1_000_000]))
  for id in ["W-1", "W-2"] { state.contracts.put(id, washer("2026-01")) }
  cancel(edit state, "W-2", "2026-01")
  closing.begin(edit state, month_of("2026-01"), now)
  for _ in 0..2 { closing.advance(edit state, month_of("2026-01"), 10) }
  state
}

fn cancel(edit state: State, id: Str, booked_in: Str) {
  _ = state.contracts.update(id, row => row.cancel(date("2026-01-01"), month_of(booked_in)))
}

// Returns the name of the first rule that the edit breaks, or "" if it's allowed.
fn broken_by(team: Team, make_edit: fn(edit State), before: State = books()) -> Text {
  var after = copy before, tx = saved_state.fake_tx("pat", now, team.role)
  make_edit(edit after)
  saved_state.run_rules(before, after, edit tx)
  tx.broken_rule?.text() else ""
}

fn refit(edit state: State, effective: Str) {
  state.curves.put(("washers", date(effective)), curve_of([1_000_000]))
}

test "only an actuary changes a curve, and only going forward" {
  expect broken_by(:actuaries, state => refit(edit state, "2026-02-01")) == ""
  expect broken_by(:finance, state => refit(edit state, "2026-02-01")).contains("only an actuary")
  expect broken_by(:actuaries, state => refit(edit state, "2026-01-31")).contains("only after")

  var unclosed = books()
  unclosed.closes.clear()
  expect broken_by(:actuaries, state => refit(edit state, "2026-01-01"), unclosed)
    .contains("only after")
}

fn add_sale(edit state: State, contract: Contract = washer("2026-02")) {
  state.contracts.put("W-3", contract)
}

test "only sales add or cancel a contract" {
  expect broken_by(:sales, state => add_sale(edit state)) == ""
  expect broken_by(:sales, state => cancel(edit state, "W-1", "2026-02")) == ""

  team = each(Team.finance, Team.actuaries)
  expect broken_by(team, state => add_sale(edit state)).contains("only sales")
  expect broken_by(team, state => cancel(edit state, "W-1", "2026-02")).contains("only sales")
}

test "only sales remove a contract" {
  var sold = books()
  add_sale(edit sold)
  expect broken_by(:sales, state => state.contracts.remove("W-3"), sold) == ""

  team = each(Team.finance, Team.actuaries)
  expect broken_by(team, state => state.contracts.remove("W-3"), sold).contains("only sales")
}

test "a refund never leaves the books, even while its month is open" {
  var refunded = books()
  add_sale(edit refunded)
  cancel(edit refunded, "W-3", "2026-02")

  id = each("W-2", "W-3")
  expect broken_by(:sales, state => state.contracts.remove(id), refunded)
    .contains("never leaves the books")
  expect refunded.contracts.get(id) is some(contract) and not refunded.allows_removal(contract)
}

test "a sale has the curve in force on its date" {
  other_points = washer("2026-02", points: [1_000_000])
  expect broken_by(:sales, state => add_sale(edit state, other_points)).contains("curve in force")

  // The sale is on 2026-01-01, so only a refit after that leaves its curve in force.
  var refitted = books()
  refit(edit refitted, "2026-01-02")
  expect broken_by(:sales, state => add_sale(edit state), refitted) == ""

  sale = Sale { price: 1000, sold_on: date("2026-01-01"), curve: curve_of([1_000_000]) }
  too_new = Contract("washers", sale, date("2026-01-02"), month_of("2026-02"))
  expect broken_by(:sales, state => add_sale(edit state, too_new), refitted)
    .contains("curve in force")

  refit(edit refitted, "2026-01-01")
  expect broken_by(:sales, state => add_sale(edit state), refitted).contains("curve in force")
}

test "a sale or a cancellation is booked in the first open month" {
  month = each("2025-12", "2026-01", "2026-03")
  expect broken_by(:sales, state => add_sale(edit state, washer(month)))
    .contains("a sale is booked")
  expect broken_by(:sales, state => cancel(edit state, "W-1", month))
    .contains("a cancellation is booked")
}

test "a sale or a removal is checked even if the same change edits another contract" {
  var sold = books()
  for id in ["A-1", "Z-1"] { sold.contracts.put(id, washer("2026-02")) }
  sold.contracts.put("W-4", washer("2026-01"))

  // Each is sold or removed beside an edit that comes before or after it.
  edited = each("A-1", "Z-1")
  (sale, removes_one, rule) = each<(Contract?, Bool, Str)>(
    (washer("2026-02", points: [1_000_000]), false, "curve in force"),
    (washer("2026-01"), false, "a sale is booked"),
    (none, true, "removed only"),
    (washer("2026-02"), true, "removed only"),
  )

  expect broken_by(:sales, state => {
    cancel(edit state, edited, "2026-02")
    if sale is some(contract) { add_sale(edit state, contract) }
    if removes_one { state.contracts.remove("W-4") }
  }, sold).contains(rule)
}

fn add_close(edit state: State, month: Str) {
  state.closes.put(month_of(month), Close { progress: Progress {} })
}

test "finance closes one month at a time, in order" {
  expect broken_by(:finance, state => add_close(edit state, "2026-02")) == ""
  expect broken_by(:sales, state => add_close(edit state, "2026-02")).contains("finance closes")
  expect broken_by(:finance, state => add_close(edit state, "2026-03")).contains("finance closes")

  var busy = books()
  add_close(edit busy, "2026-02")
  expect broken_by(:finance, state => add_close(edit state, "2026-03"), busy)
    .contains("finance closes")
}

fn post(edit state: State, id: Str, month: Str) {
  _ = state.contracts.update(id, row => { _ = row.post(month_of(month), []) })
}

test "the months' totals add up to what the contracts earned" {
  var busy = books()
  add_close(edit busy, "2026-02")
  expect broken_by(:finance, state => closing.advance(edit state, month_of("2026-02"), 1), busy)
    == ""
  expect broken_by(:finance, state => post(edit state, "W-1", "2026-02"), busy).contains("add up")
}

// Takes February's close through W-1, which it settles, and then changes its totals.
fn broken_by_totals(change: fn(edit Close)) -> Text {
  february = month_of("2026-02")
  var busy = books()
  cancel(edit busy, "W-1", "2026-02")
  add_close(edit busy, "2026-02")
  broken_by(:finance, state => {
    closing.advance(edit state, february, 1)
    _ = state.closes.update(february, close => change(edit close))
  }, busy)
}

test "a month's refunded total and its count follow its contracts" {
  expect broken_by_totals(close => { expect close.refunded == 1000 and close.contracts == 1 }) == ""
  expect broken_by_totals(close => { close.refunded = each(0, 2000) }).contains("refunds add up")
  expect broken_by_totals(close => { close.contracts = each(0, 2) }).contains("count each contract")
}

test "a contract keeps its terms, its earnings and its refund" {
  original = washer("2026-01")
  expect broken_by(:sales, state => state.contracts.put("W-1", original))
    .contains("keeps its terms")

  var posted = washer("2026-01"), canceled = washer("2026-01")
  _ = posted.post(month_of("2026-01"), [])
  canceled.cancel(date("2026-01-01"), month_of("2026-01"))
  expect posted.continues(original) and canceled.continues(original)
  expect not original.continues(posted) and not original.continues(canceled)
  expect not each(washer("2026-02"), washer("2026-01", price: 999)).continues(original)
}

test "a contract isn't removed once its month's close has begun, or it has been posted" {
  var sold = books()
  add_sale(edit sold)
  if each(false, true) {
    add_close(edit sold, "2026-02")
  } else {
    post(edit sold, "W-3", "2026-02")
  }

  expect broken_by(:sales, state => state.contracts.remove("W-3"), sold).contains("removed only")
}

test "a month is posted only during its close" {
  var fresh = books()
  fresh.contracts.put("W-3", washer("2026-01", price: 0))
  expect broken_by(:finance, state => post(edit state, "W-3", "2026-01"), fresh)
    .contains("during its close")
}

test "a closed month stays as it is" {
  expect broken_by(:finance, state => {
    _ = state.closes.update(month_of("2026-01"), close => { close.refunded = 0 })
  }).contains("stays as it is")
}

// Contracts with no rules, to show what `run_rules` takes for itself.
type Unchecked { contracts: store.Table<Text, Contract, store.InMemory, ContractIndexes> }

Unchecked is store.Tables

Unchecked is saved_state.Stored {
  fn rules(_before: Unchecked, _after: Unchecked, edit _tx: Tx) {}
}

// Each `all_changes` of the contracts adds about 5% to a close, even if its rule has nothing to say
// of an edit. Each also allocates the same, so this counts them without a clock.
test "the rules walk a close's batch at most seven times" {
  var before = books()
  for number in 0..500 { before.contracts.put(number.zero_pad(36), washer("2026-02")) }
  add_close(edit before, "2026-02")
  var after = copy before, tx = saved_state.fake_tx("", now)
  closing.advance(edit after, month_of("2026-02"), 500)

  one_walk = sim.bytes_allocated(() => {
    _ = after.contracts.all_changes(before.contracts, (_, _, _) => true)
  })

  with_rules = sim.bytes_allocated(() => saved_state.run_rules(before, after, edit tx))
  (was, is_now) =
    (Unchecked { contracts: copy before.contracts }, Unchecked { contracts: copy after.contracts })
  without_rules = sim.bytes_allocated(() => saved_state.run_rules(was, is_now, edit tx))
  expect tx.broken_rule is none
  expect (with_rules - without_rules) / one_walk <= 7
}
