// The routes for the rollforward of unearned revenue, and for what a refit would do to it.
import csv
import error
import format { Flat }
import json { Json }
import time { Date, YearMonth }
import server/http { Request, Response, SignedIn }
import server/sheets
import server/verbs { Verbs }
import ./access { Actuary }
import ./code { Code }
import ./curve_routes { Upload, record_curve }
import ./rollforward { Amounts, Report, Status, report }
import ./state { State, database }

pub fn add_routes(edit router: http.Router<Text>) {
  // A report takes time for each contract, and how many there are is no reason to refuse it. The
  // work is all in `database.read`, which lets other requests in.
  router.any_cpu(unlimited => unlimited.with(http.Options { time_limit: forever }, group => {
    group.read("GET /rollforward", show_report)
    group.read("GET /rollforward.csv", download)
    group.read("POST /lines/:line/curves/:effective/preview", preview_curve)
  }))
}

const max_report_months = 120

data Query { first: YearMonth, last: YearMonth, line: Code? }
Query is http.Query { null_is_none = false }  // so that a blank `line` doesn't mean every line

fn Query.months(self) -> List<YearMonth> {
  if not (0 <= @first.months_until(@last) < max_report_months) {
    fail error.bad_request("a report covers 1 to 120 months, from first to last")
  }

  @first.through(@last)
}

// Reports on `line`, or on every line if that's none.
fn report_on(state: State, line: Code?, months: [YearMonth]) -> Report {
  name = line else return report(state, state.lines(), months)
  if state.curves.count_under(name) == 0 { fail error.not_found("that line has no curve") }
  report(state, [name], months)
}

fn show_report(_: SignedIn<Text>, request: Request, query: Query) -> Response {
  months = query.months()
  database.read(request, state => http.json_of(200, report_on(state, query.line, months)))
}

data SheetRow is csv.Csv { month: YearMonth, status: Status, line: Text, amounts: Flat<Amounts> }

fn download(_: SignedIn<Text>, request: Request, query: Query) -> Response {
  months = query.months()
  database.read(request, state => {
    var sheet = csv.Writer.for_programs(',')
    sheet.write_header<SheetRow>()
    for rows in report_on(state, query.line, months).months {
      for row in rows.lines {
        cells = SheetRow {
          month: rows.month,
          status: rows.status,
          line: row.line,
          amounts: row.amounts,
        }

        sheet.write_record(cells) catch _ { panic("a row has only plain cells") }
      }
    }

    sheets.download("rollforward-{query.first}-to-{query.last}.csv", sheet)
  })
}

data Preview is Json { before: Report, after: Report }

// This makes the real upload on a copy of the books, so the two can't come to differ.
fn preview_curve(
  _: Actuary,
  request: Request,
  line: Code,
  effective: Date,
  query: Query,
  body: Upload,
) -> Response {
  (curve, months) = (body.curve(), query.months())
  database.read(request, state => {
    var proposed = copy state

    // allow(lost-edit): a preview is a dry run
    record_curve(edit proposed, line, effective, curve)
    before = report_on(state, line, months)
    http.json_of(200, Preview { before, after: report_on(proposed, line, months) })
  })
}
