// The routes for selling contracts and looking them up.
import error
import json { Json }
import time { Date, YearMonth }
import server/http { Created, Reply, Request, Response, SignedIn }
import server/verbs { Verbs }
import ./access { Seller }
import ./contract { Amount, Contract }
import ./earning { Cents, Sale }
import ./paging { Paging }
import ./state { Code, database }

pub fn add_routes(edit router: http.Router<Text>) {
  router.write("POST /contracts", post_contract)
  router.read("GET /contracts", list_contracts)
  router.read("GET /contracts/:id", get_contract)
}

data ContractReply is Json {
  id: Text,
  line: Text,
  price_cents: Int,
  sold_on: Date,
  curve_effective: Date,
  booked_in: YearMonth,
  earned_cents: Int,
  earned_by_month: Map<YearMonth, Amount>,
}

fn reply_for(id: Str, contract: Contract) -> ContractReply {
  ContractReply {
    id,
    line: contract.line,
    price_cents: contract.sale.price,
    sold_on: contract.sale.sold_on,
    curve_effective: contract.curve_effective,
    booked_in: contract.booked_in,
    earned_cents: contract.total_earned(),
    earned_by_month: contract.earned,
  }
}

fn refuse_future(date: Date, now: Moment) {
  if date > time.date(now) {
    fail error.new(422, "the date is in the future", code: "future_date")
  }
}

// The seller chooses the id, so a sale that's sent twice can't be earned twice.
data NewContract is Json { id: Code, line: Code, price_cents: Cents, sold_on: Date }

fn post_contract(by: Seller, request: Request, new: NewContract) -> Response {
  database.write(request, by.caller, (state, tx) => {
    refuse_future(new.sold_on, tx.now)
    if state.contracts.has(new.id) { fail error.conflict("that id is in use", code: "id_taken") }
    (effective, curve) = state.curve_in_force(new.line, new.sold_on)
      else fail error.new(422, "the line had no curve on that date", code: "no_curve")

    sale = Sale { price: new.price_cents, sold_on: new.sold_on, curve }
    contract = Contract(new.line, sale, effective, state.booking_month(new.sold_on))
    state.contracts.insert(new.id, contract)
    Created(reply_for(new.id, contract)).respond()
  })
}

data ContractsReply is Json { contracts: List<ContractReply>, next: Text? }

fn list_contracts(_: SignedIn<Text>, request: Request, paging: Paging) -> ContractsReply {
  database.read(request, state => {
    page = state.contracts.all().page(paging.from, paging.limit, (id, row) => reply_for(id, row))
    ContractsReply { contracts: page.items, next: page.next }
  })
}

fn get_contract(_: SignedIn<Text>, request: Request, id: Code) -> ContractReply {
  database.read(request, state => reply_for(id, error.found(state.contracts.get(id))))
}
