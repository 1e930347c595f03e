// The routes for selling contracts, looking them up, canceling them and removing them.
import error
import json { Json }
import time { Date, YearMonth }
import server/http { Created, Request, Response, SignedIn }
import server/verbs { Verbs }
import ./access { Seller }
import ./code { Code }
import ./contract { Amount, CancelError, Contract }
import ./earning { Cents, Sale }
import ./paging { Paging }
import ./proofs/balances { keeps_begun_months }
import ./proofs/progress { cancellation_keeps_figures, has_right_figures, sale_keeps_figures }
import ./proofs/reruns { keeps_entries_due }
import ./state { State, database }

pub fn add_routes(edit router: http.Router<Text>) {
  router.write("POST /contracts", post_contract)
  router.read("GET /contracts", list_contracts)
  router.read("GET /contracts/:id", get_contract)
  router.read("GET /contracts/:id/refund", quote_refund)
  router.write("POST /contracts/:id/cancel", cancel_contract)
  router.write("DELETE /contracts/:id", delete_contract)
}

data CancellationReply { date: Date, refund_cents: Int, booked_in: YearMonth }

data ContractReply is Json {
  id: Text,
  line: Text,
  price_cents: Int,
  sold_on: Date,
  curve_effective: Date,
  booked_in: YearMonth,
  earned_cents: Int,
  earned_by_month: Map<YearMonth, Amount>,
  cancellation: CancellationReply?,
}

fn reply_for(id: Str, contract: Contract) -> ContractReply {
  ContractReply {
    id,
    line: contract.line,
    price_cents: contract.sale.price,
    sold_on: contract.sale.sold_on,
    curve_effective: contract.curve_effective,
    booked_in: contract.booked_in,
    earned_cents: contract.total_earned(),
    earned_by_month: contract.earned,
    cancellation: contract.cancellation.map(canceled => CancellationReply {
      date: canceled.date,
      refund_cents: canceled.refund,
      booked_in: canceled.booked_in,
    }),
  }
}

fn refuse_future(date: Date, now: Moment) {
  if date > time.date(now) {
    fail error.new(422, "the date is in the future", code: "future_date")
  }
}

// The seller chooses the id, so a sale that's sent twice can't be earned twice.
data NewContract is Json { id: Code, line: Code, price_cents: Cents, sold_on: Date }

fn post_contract(by: Seller, request: Request, new: NewContract) -> Response {
  response = database.write(request, by.caller, (state, tx) => {
    refuse_future(new.sold_on, tx.now)
    Created(reply_for(new.id, record_sale(edit state, new))).respond()
  })

  // A key keeps its first reply even once the sale has been removed.
  if response.is_repeat and not has_sale(database.state(), new) {
    fail error.conflict("that sale was removed, so enter it with a new key", code: "sale_removed")
  }

  response
}

fn has_sale(state: State, new: NewContract) -> Bool {
  state.contracts.get(new.id) is some(contract)
    and contract.line == new.line
    and contract.sale.price == new.price_cents
    and contract.sale.sold_on == new.sold_on
}

fn record_sale(edit state: State, new: NewContract) -> Contract {
  // A sale with a new id is accepted if its line had a curve by then, and is stored as it was sent.
  claim succeeds
    == ((old state).contracts.row(new.id) is none and any effective: Date {
      effective <= new.sold_on and (old state).curves.row((new.line, effective)) is not none
    })

  claim if succeeds {
    identical(state.contracts.row(new.id), some(result))
      and result.line == new.line
      and result.sale.price == new.price_cents
      and result.sale.sold_on == new.sold_on
      and result.earned.is_empty()
      and result.cancellation is none
      and state.is_in_force(new.line, result.curve_effective, result.sale.curve, new.sold_on)
      and (old state).is_first_open(result.booked_in, new.sold_on)
  }

  claim if has_right_figures(old state) { has_right_figures(state) }
  claim keeps_entries_due(old state, state)
  claim keeps_begun_months(old state, state)

  if state.contracts.has(new.id) { fail error.conflict("that id is in use", code: "id_taken") }
  (effective, curve) = state.curve_in_force(new.line, new.sold_on)
    else fail error.new(422, "the line had no curve on that date", code: "no_curve")

  sale = Sale { price: new.price_cents, sold_on: new.sold_on, curve }
  contract = Contract(new.line, sale, effective, state.booking_month(new.sold_on))
  state.contracts.insert(new.id, contract)
  proof sale_keeps_figures(old state, state, new.id, contract)
  contract
}

data ContractsReply is Json { contracts: List<ContractReply>, next: Text? }

fn list_contracts(_: SignedIn<Text>, request: Request, paging: Paging) -> ContractsReply {
  database.read(request, state => {
    page = state.contracts.all().page(paging.from, paging.limit, (id, row) => reply_for(id, row))
    ContractsReply { contracts: page.items, next: page.next }
  })
}

fn get_contract(_: SignedIn<Text>, request: Request, id: Code) -> ContractReply {
  database.read(request, state => reply_for(id, error.found(state.contracts.get(id))))
}

fn refusal_for(reason: CancelError) -> error.Error {
  match reason {
    :already_canceled => error.conflict("it's already canceled", code: "already_canceled")
    :before_sale => error.new(422, "the date is before the sale", code: "before_sale")
  }
}

data QuoteQuery is http.Query { date: Date }
data QuoteReply is Json { date: Date, refund_cents: Int }

fn quote_refund(_: SignedIn<Text>, request: Request, id: Code, query: QuoteQuery) -> QuoteReply {
  database.read(request, state => {
    contract = error.found(state.contracts.get(id))
    refund = contract.quote_refund(query.date) catch reason { fail refusal_for(reason) }
    QuoteReply { date: query.date, refund_cents: refund }
  })
}

data Cancel is Json { date: Date }

fn cancel_contract(by: Seller, request: Request, id: Code, body: Cancel) -> Response {
  database.write(request, by.caller, (state, tx) => {
    contract = record_cancellation(edit state, id, body.date, tx.now)
    http.json_of(200, reply_for(id, contract))
  })
}

fn record_cancellation(edit state: State, id: Code, date: Date, now: Moment) -> Contract {
  // Any contract can be canceled once, as of any day from its sale until today.
  claim succeeds
    == ((old state).contracts.row(id) is some(was)
      and was.cancellation is none
      and was.sale.sold_on <= date <= time.date(now))
  claim if succeeds {
    identical(state.contracts.row(id), some(result))
      and result.cancellation is some(canceled)
      and canceled.date == date
      and (old state).is_first_open(canceled.booked_in, date)
  }

  claim if has_right_figures(old state) { has_right_figures(state) }
  claim keeps_entries_due(old state, state)
  claim keeps_begun_months(old state, state)

  var contract = error.found(state.contracts.get(id))
  spec uncanceled = contract
  refuse_future(date, now)
  contract.cancel(date, state.booking_month(date)) catch reason { fail refusal_for(reason) }
  state.contracts.put(id, contract)
  proof cancellation_keeps_figures(old state, state, id, uncanceled, contract)
  contract
}

fn delete_contract(by: Seller, request: Request, id: Code) -> Response {
  database.write(request, by.caller, (state, _) => {
    http.json_of(200, reply_for(id, remove_sale(edit state, id)))
  })
}

// Returns the contract as it was.
fn remove_sale(edit state: State, id: Code) -> Contract {
  // Any sale that isn't canceled can be removed while the month that it's booked in is open.
  claim succeeds
    == ((old state).contracts.row(id) is some(was)
      and was.cancellation is none
      and (old state).is_open(was.booked_in))
  claim if succeeds {
    identical((old state).contracts.row(id), some(result)) and state.contracts.row(id) is none
  }

  // No other contract changes, and no curve or close.
  claim state.contracts.differs_only_at((old state).contracts, id)
  claim identical(state, State { ..old state, contracts: state.contracts })
  claim if fails { identical(state, old state) }

  claim if has_right_figures(old state) { has_right_figures(state) }
  claim keeps_entries_due(old state, state)
  claim keeps_begun_months(old state, state)

  contract = error.found(state.contracts.get(id))

  // A month's figures are fixed as its close begins, even if that hasn't reached this contract yet.
  if state.stage_of(contract.booked_in) is not :open {
    fail error.conflict("a sale can be removed only while its month is open", code: "month_closed")
  }

  if contract.cancellation is not none { fail refusal_for(:already_canceled) }

  // Only damaged books could have a close's figures for a sale that no close has taken in.
  is_sound = contract.earned.is_empty()
  prove if has_right_figures(state) { is_sound }  // so no change can lead to this panic
  if not is_sound {
    panic("a contract is in no close before the month that it's booked in")
  }

  state.contracts.remove(id)
  contract
}
