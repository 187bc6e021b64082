// A reviewer's curve of how much each further dollar would help one applicant.
import json { Json }
import ./money { Cents }

// The scale is each reviewer's own, since their values are only compared with each other.
pub type Value = Int where 0 <= it <= 1_000_000

// Once the applicant has `cents`, the next dollar is worth `value`.
pub data Point is Json { cents: Cents, value: Value }

pub type Points = List<Point>
  where 2 <= it.size <= 32 and it[0].cents == 0 and is_falling(it),
    "must be 2 to 32 points that start at 0 cents, with rising cents and values that never rise"

fn is_falling(points: [Point]) -> Bool {
  every i in 1..points.size {
    points[i - 1].cents < points[i].cents and points[i - 1].value >= points[i].value
  }
}

// Straight lines join the points. `reach` is the total at which further money stops helping: the
// first point whose value is 0, or else the last point.
pub type Curve { pub readonly points: Points, pub readonly reach: Cents }
  claim every point in @points {
    if point.cents < @reach { point.value > 0 }
  }
  claim any at, point in @points {
    point.cents == @reach and (point.value == 0 or at == @points.size - 1)
  }

pub fn Curve.new(take points: Points) -> Curve {
  reach = points.first_where(point => point.value == 0)?.cents else points[points.size - 1].cents
  Curve { points, reach }
}

// A value between two points. It's an exact fraction, so rounding never decides who gets money.
pub data Worth { numerator: Int, denominator: Int } where denominator > 0

pub fn Worth.exceeds(self, other: Worth) -> Bool {
  i128(@numerator) * other.denominator > i128(other.numerator) * @denominator
}

spec fn is_on_line(left: Point, right: Point, total: Int, worth: Worth) -> Bool {
  width = right.cents - left.cents
  fall = left.value - right.value
  left.cents <= total < right.cents
    and worth.denominator == width
    and worth.numerator == left.value * width - fall * (total - left.cents)
}

// What the next dollar is worth to an applicant that has `total`, or none if it wouldn't help.
pub fn Curve.worth_at(self, total: Cents) -> Worth? {
  claim (result is none) == (total >= @reach)
  claim if result is some(worth) {
    worth.numerator > 0
      and any i in 1..@points.size { is_on_line(@points[i - 1], @points[i], total, worth) }
  }

  if total >= @reach { return none }

  var next = 1
  while @points[next].cents <= total { next += 1 }
  (left, right) = (@points[next - 1], @points[next])
  Worth {
    numerator: left.value * (right.cents - total) + right.value * (total - left.cents),
    denominator: right.cents - left.cents,
  }
}
