// A failure-emergence curve: the share of a product line's lifetime claims that's expected by each
// month of a contract.
import server/store

pub const million = 1_000_000

// A share of lifetime claims, in parts per million.
pub type Ppm = Int where 0 <= it <= million

// The first point is the share by the end of the first month. The points are shared, since a close
// copies each refit for each contract.
pub type Curve { pub readonly points: Frozen<List<Ppm>> }
  claim @points.is_sorted()
  claim @points.size > 0 and @points[@points.size - 1] == million

pub Curve is Equal
pub Curve is store.Row

// Returns none unless the points never decrease and end at one million.
pub fn Curve.of(take points: List<Ppm>) -> Curve? {
  claim (result is not none) == (old points.is_sorted() and old points.last() == some(million))
  claim if result is some(curve) { curve.points == old points }

  if points.is_sorted() and points.last() == some(million) {
    Curve { points: Frozen.of(points) }
  } else {
    none
  }
}

// The share that's expected once a contract is `age` whole months old.
pub fn Curve.share_at(self, age: Size) -> Ppm {
  claim if age == 0 { result == 0 }
  claim if 1 <= age <= @points.size { result == @points[age - 1] }
  claim if age >= @points.size { result == million }

  if age == 0 { 0 } else if age <= @points.size { @points[age - 1] } else { million }
}

pub proof fn share_never_falls(curve: Curve, younger: Size, older: Size) {
  require younger <= older

  claim curve.share_at(younger) <= curve.share_at(older)
}
