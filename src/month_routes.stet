// The routes for closing a month, and for its figures.
import error
import json { Json }
import time { YearMonth }
import server/http { Request, Response, SignedIn }
import server/verbs { Verbs }
import ./access { Accountant }
import ./closing
import ./paging { Paging }
import ./state { Close, database }

pub fn add_routes(edit router: http.Router<Text>, batch_size: closing.BatchSize) {
  router.write("POST /months/:month/close", close_month)
  router.read("GET /months", list_months)
  router.read("GET /months/:month", get_month)
  router.background(() => closing.run(batch_size))
}

type Status = closing | closed
data Totals { contracts: Int, earned_cents: Int, refunded_cents: Int }
data MonthReply is Json { month: YearMonth, status: Status, totals: Totals? }

// A close shows no figures until they're final.
fn reply_for(month: YearMonth, close: Close) -> MonthReply {
  if close.progress is not none { return MonthReply { month, status: :closing, totals: none } }

  totals = Totals {
    contracts: close.contracts,
    earned_cents: close.earned,
    refunded_cents: close.refunded,
  }

  MonthReply { month, status: :closed, totals }
}

// This is safe to send again, and then says how the close stands.
fn close_month(by: Accountant, request: Request, month: YearMonth) -> Response {
  database.write(request, by.caller, (state, tx) => {
    closing.begin(edit state, month, tx.now)
    reply = reply_for(month, state.closes.get(month) else panic("the close has begun"))
    http.json_of(if reply.status is :closed { 200 } else { 202 }, reply)
  })
}

data MonthsReply is Json { next_to_close: YearMonth?, months: List<MonthReply>, next: Text? }

fn list_months(_: SignedIn<Text>, request: Request, paging: Paging) -> MonthsReply {
  database.read(request, state => {
    page = state.closes.all().page(paging.from, paging.limit, (month, row) => reply_for(month, row))
    MonthsReply { next_to_close: state.next_to_close(), months: page.items, next: page.next }
  })
}

fn get_month(_: SignedIn<Text>, request: Request, month: YearMonth) -> MonthReply {
  database.read(request, state => reply_for(month, error.found(state.closes.get(month))))
}
