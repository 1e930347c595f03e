// The routes for each product line's curves.
import error
import json { Json }
import time { Date }
import server/http { Request, Response }
import server/verbs { Verbs }
import ./access { Actuary }
import ./curve { Curve, Ppm }
import ./state { Code, database }

pub fn add_routes(edit router: http.Router<Text>) {
  router.write("PUT /lines/:line/curves/:effective", put_curve)
}

// A hundred years of months is far more than any appliance lasts.
type Points = List<Ppm> where it.size <= 1200, "can have at most 1200 months"

data Upload is Json { cumulative_ppm: Points }
data CurveReply is Json { line: Text, effective: Date, cumulative_ppm: List<Ppm> }

fn put_curve(by: Actuary, request: Request, line: Code, effective: Date, body: Upload) -> Response {
  curve = error.check_field(
    "cumulative_ppm",
    Curve.of(body.cumulative_ppm),
    "must never decrease, and must end at 1000000",
  )

  database.write(request, by.caller, (state, _) => {
    status: u16 = if state.curves.has((line, effective)) { 200 } else { 201 }
    state.curves.put((line, effective), curve)
    http.json_of(status, CurveReply { line, effective, cumulative_ppm: curve.points })
  })
}
