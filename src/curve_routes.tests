import server/scenarios { anonymous, kill, start }
import ./scenes { accountant, expect_refusal, sell, seller, upload, with_server }
import ./washers { sell_first_washer }

with scenarios

test "a curve is saved, and survives a crash" {
  with_server(() => {
    reply = upload("washers", "2026-01-01", [250_000, 1_000_000])
    expect reply.status() == 201
    expect reply.json_at("cumulative_ppm") == "[250000,1000000]"

    kill()
    start([])
    expect upload("washers", "2026-01-01", [1_000_000]).status() == 200
  })
}

test "a bad curve is refused" {
  with_server(() => {
    bad: List<List<Int>> = [[], [999_999], [1_000_001], [-1, 1_000_000], [2, 1, 1_000_000]]
    for points in bad {
      expect upload("washers", "2026-01-01", points).status() == 400
    }

    expect upload("washers", "2026-01-01", List.filled(1201, 1_000_000)).status() == 400
    expect upload("washers", "2026-02-30", [1_000_000]).status() == 404
    expect upload("-washers", "2026-01-01", [1_000_000]).status() == 404
  })
}

test "a line's name has at most 100 characters" {
  with_server(() => {
    sell_first_washer()
    expect upload("a".repeat(100), "2026-01-01", [1_000_000]).status() == 201
    expect upload("a".repeat(101), "2026-01-01", [1_000_000]).status() == 404
  })
}

test "a line that has no curves has an empty list" {
  with_server(() => {
    sell_first_washer()
    reply = accountant().get("/lines/dryers/curves")
    expect reply.status() == 200 and reply.body == `{"curves":[]}`
  })
}

test "only an actuary may upload a curve" {
  with_server(() => {
    (path, body) = ("/lines/washers/curves/2026-01-01", `{"cumulative_ppm":[1000000]}`)
    expect anonymous().put(path, body).status() == 401
    expect anonymous().with_header("authorization", "Bearer guess").put(path, body).status() == 401
    expect seller().put(path, body).status() == 403
    expect accountant().put(path, body).status() == 403
  })
}

test "a curve can be added or replaced only after its line's last sale" {
  with_server(() => {
    _ = upload("washers", "2026-01-01", [500_000, 1_000_000])
    _ = sell("W-1", "washers", 1000, "2026-03-10")
    for date in ["2025-12-01", "2026-01-01", "2026-03-10"] {
      expect_refusal(upload("washers", date, [1_000_000]), 409, "already_sold")
    }

    expect upload("washers", "2026-03-11", [1_000_000]).status() == 201
    expect upload("washers", "2026-03-11", [0, 1_000_000]).status() == 200
    expect upload("washer", "2026-01-01", [1_000_000]).status() == 201

    listed = seller().get("/lines/washers/curves")
    expect listed.int_at("curves.size") == 2
    expect listed.json_at("curves.0.cumulative_ppm") == "[500000,1000000]"
    expect listed.json_at("curves.1.cumulative_ppm") == "[0,1000000]"
  })
}
