// Short ways for tests to draw curves.
import ./choices { Opinion }
import ./curves { Curve, Point, Points, Value }
import ./money { Cents }

pub const silent = Opinion { curve: none, has_conflict: false }

// A straight line from `first` at nothing to `last` at `cents`.
pub fn line(first: Value, last: Value, cents: Cents) -> Opinion {
  points = Points.of([Point { cents: 0, value: first }, Point { cents, value: last }])
  Opinion { curve: Curve(points else panic("the line isn't valid")), has_conflict: false }
}

pub fn flat(value: Value, cents: Cents) -> Opinion { line(value, value, cents) }

pub fn conflicted(opinion: Opinion) -> Opinion { Opinion { ..opinion, has_conflict: true } }
