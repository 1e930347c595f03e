import server/scenarios { anonymous, kill, start }
import ./scenes { accountant, seller, upload, with_server }

with scenarios

test "a curve is saved, and survives a crash" {
  with_server(() => {
    reply = upload("washers", "2026-01-01", [250_000, 1_000_000])
    expect reply.status() == 201
    expect reply.json_at("cumulative_ppm") == "[250000,1000000]"

    kill()
    start([])
    expect upload("washers", "2026-01-01", [1_000_000]).status() == 200
  })
}

test "a bad curve is refused" {
  with_server(() => {
    bad: List<List<Int>> = [[], [999_999], [1_000_001], [-1, 1_000_000], [2, 1, 1_000_000]]
    for points in bad {
      expect upload("washers", "2026-01-01", points).status() == 400
    }

    expect upload("washers", "2026-01-01", List.filled(1201, 1_000_000)).status() == 400
    expect upload("washers", "2026-02-30", [1_000_000]).status() == 404
    expect upload("-washers", "2026-01-01", [1_000_000]).status() == 404
  })
}

test "only an actuary may upload a curve" {
  with_server(() => {
    (path, body) = ("/lines/washers/curves/2026-01-01", `{"cumulative_ppm":[1000000]}`)
    expect anonymous().put(path, body).status() == 401
    expect anonymous().with_header("authorization", "Bearer guess").put(path, body).status() == 401
    expect seller().put(path, body).status() == 403
    expect accountant().put(path, body).status() == 403
  })
}
