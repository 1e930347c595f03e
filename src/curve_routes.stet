// The routes for each product line's curves.
import error
import json { Json }
import time { Date }
import server/http { Request, Response, SignedIn }
import server/verbs { Verbs }
import ./access { Actuary }
import ./code { Code }
import ./curve { Curve, Ppm }
import ./paging { Paging }
import ./proofs/balances { curve_keeps_amounts, keeps_begun_months }
import ./proofs/progress { curve_keeps_figures, has_right_figures }
import ./proofs/refits { curve_keeps_refits }
import ./proofs/reruns { curve_keeps_entries, keeps_entries_due }
import ./state { State, database }

pub fn add_routes(edit router: http.Router<Text>) {
  router.write("PUT /lines/:line/curves/:effective", put_curve)
  router.read("GET /lines/:line/curves", list_curves)
}

// A hundred years of months is far more than any appliance lasts.
pub const max_curve_months = 1200

type Points = List<Ppm> where it.size <= max_curve_months, "can have at most 1200 months"

pub data Upload { cumulative_ppm: Points }
pub Upload is Json

pub fn Upload.curve(self) -> Curve {
  error.check_field(
    "cumulative_ppm",
    Curve.of(@cumulative_ppm),
    "must never decrease, and must end at 1000000",
  )
}

data CurveReply is Json { line: Text, effective: Date, cumulative_ppm: List<Ppm> }

fn put_curve(by: Actuary, request: Request, line: Code, effective: Date, body: Upload) -> Response {
  curve = body.curve()
  database.write(request, by.caller, (state, _) => {
    status: u16 = if state.curves.has((line, effective)) { 200 } else { 201 }
    record_curve(edit state, line, effective, curve)
    http.json_of(status, CurveReply { line, effective, cumulative_ppm: curve.points })
  })
}

pub fn record_curve(edit state: State, line: Code, effective: Date, curve: Curve) {
  // A curve is accepted unless it would reach back to one of its line's sales or closes.
  claim succeeds == every id: Text {
    if (old state).contracts.row(id) is some(contract) and contract.line == line {
      contract.sale.sold_on < effective and (old state).is_open(effective.year_month())
    }
  }

  claim if succeeds { state.curves.row((line, effective)) == some(curve) }
  claim if has_right_figures(old state) { has_right_figures(state) }
  claim keeps_entries_due(old state, state)
  claim keeps_begun_months(old state, state)

  if state.has_sale_since(line, effective) {
    fail error.conflict(
      "a curve has to take effect after the line's last sale",
      code: "already_sold",
    )
  }

  // A line that has no sales is in no close, so its history can be loaded at any time.
  if state.stage_of(effective.year_month()) is not :open and state.has_sales(line) {
    fail error.conflict("a refit has to take effect in an open month", code: "month_closed")
  }

  state.curves.put((line, effective), curve)
  proof curve_keeps_refits(old state, state, line, effective)
  proof curve_keeps_figures(old state, state)
  proof curve_keeps_entries(old state, state)
  proof curve_keeps_amounts(old state, state)
}

data CurvesReply is Json { curves: List<CurveReply>, next: Text? }

fn list_curves(_: SignedIn<Text>, request: Request, line: Code, paging: Paging) -> CurvesReply {
  database.read(request, state => {
    page = state.curves.all()
      .under(line)
      .page(paging.from, paging.limit, ((_, effective), curve) => {
        CurveReply { line, effective, cumulative_ppm: curve.points }
      })

    CurvesReply { curves: page.items, next: page.next }
  })
}
