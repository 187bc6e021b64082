fn points_of(pairs: [(Cents, Value)]) -> Points? {
  Points.of(pairs.map(((cents, value)) => Point { cents, value }))
}

fn curve_of(pairs: [(Cents, Value)]) -> Curve {
  Curve(points_of(pairs) else panic("the test's curve isn't valid"))
}

fn Curve.is_worth(self, total: Cents, numerator: Int, denominator: Int = 1) -> Bool {
  @worth_at(total) is some(worth) and worth.numerator * denominator == numerator * worth.denominator
}

test "a curve starts at 0 cents, moves right and never rises" {
  expect points_of([(0, 9), (100, 9), (101, 0), (200, 0)]) is not none
  expect points_of([]) is none
  expect points_of([(0, 9)]) is none
  expect points_of([(1, 9), (100, 0)]) is none
  expect points_of([(0, 9), (100, 5), (100, 4)]) is none
  expect points_of([(0, 9), (100, 5), (50, 4)]) is none
  expect points_of([(0, 9), (100, 5), (200, 6)]) is none
}

test "straight lines join the points" {
  curve = curve_of([(0, 100), (1_000, 50), (1_003, 49)])
  expect curve.is_worth(0, 100) and curve.is_worth(200, 90) and curve.is_worth(1_000, 50)
  expect curve.is_worth(1_001, 149, 3)
}

test "money stops helping at the first 0, or else at the last point" {
  expect curve_of([(0, 9), (100, 0), (200, 0)]).reach == 100
  expect curve_of([(0, 0), (100, 0)]).worth_at(0) is none

  cliff = curve_of([(0, 9), (100, 9)])
  expect cliff.is_worth(99, 9) and cliff.worth_at(100) is none
}

test "one cent makes a difference on the longest, flattest slope" {
  curve = curve_of([(0, 1_000_000), (100_000_000_000, 999_999)])
  first = curve.worth_at(0) else panic("it has value at 0")
  second = curve.worth_at(1) else panic("it has value at 1")
  expect first.exceeds(second) and not second.exceeds(first) and not first.exceeds(first)
}
