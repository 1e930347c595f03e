import server/scenarios { Reply }
import ./samples { washers_curve }
import ./scenes { accountant, close, upload, with_server }
import ./washers { sell_first_washer }

with scenarios

// One field of each item in the page's list.
fn column(page: Reply, list: Str, field: Str) -> List<Text> {
  List.filled_by(page.int_at("{list}.size"), at => page.text_at("{list}.{at}.{field}"))
}

fn load_three_curves_and_months() {
  sell_first_washer()
  for effective in ["2026-06-01", "2026-05-01"] { _ = upload("washers", effective, washers_curve) }
  for month in ["2026-01", "2026-02", "2026-03"] { _ = close(month) }
}

// Gets a list that takes just two pages of two items.
fn both_pages(path: Str) -> (Reply, Reply) {
  first = accountant().get("{path}?limit=2")
  second = accountant().get("{path}?limit=2&from={first.text_at("next")}")
  expect not second.body.contains(`"next"`)
  (first, second)
}

test "a line's curves come in pages, in order of date" {
  with_server(() => {
    load_three_curves_and_months()
    (first, second) = both_pages("/lines/washers/curves")
    expect column(first, "curves", "effective") == ["2025-01-01", "2026-05-01"]
    expect column(second, "curves", "effective") == ["2026-06-01"]
  })
}

test "months come in pages, and each page has the next month to close" {
  with_server(() => {
    load_three_curves_and_months()
    (first, second) = both_pages("/months")
    expect column(first, "months", "month") == ["2026-01", "2026-02"]
    expect column(second, "months", "month") == ["2026-03"]
    for page in [first, second] { expect page.text_at("next_to_close") == "2026-04" }
  })
}

test "a page has 1 to 200 items" {
  with_server(() => {
    load_three_curves_and_months()
    for path in ["/lines/washers/curves", "/contracts", "/months"] {
      expect accountant().get("{path}?limit=200").status() == 200
      for limit in [0, 201] {
        expect accountant().get("{path}?limit={limit}").status() == 400
      }
    }
  })
}
