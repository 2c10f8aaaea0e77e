// Where things go along the strip, in percent of its width. The strip isn't to scale, since an
// hour under a crane can matter as much as a month at sea.
import ../rules/journey { Leg, Point }
import ../rules/schedule { Schedule }

const point_places = [0.0, 8.5, 18.0, 27.5, 36.0, 64.0, 72.5, 82.0, 91.5, 100.0]

pub fn at_index(index: Int) -> F64 { point_places[index] }

pub fn at_point(point: Point) -> F64 { point_places[Int(point)] }

pub fn width_of(leg: Leg) -> F64 { at_point(leg.end) - at_point(leg.start) }

// Where the cargo is on a day. Within a leg, the days are evenly spaced.
pub fn at_day(days: Schedule, day: Int) -> F64 {
  leg = Leg.all.first_where(it => day < days.day_at(it.end)) else return 100.0
  (first, last) = (days.day_at(leg.start), days.day_at(leg.end))
  at_point(leg.start) + width_of(leg) * F64(max(day - first, 0)) / F64(last - first)
}

pub fn nearest_point(percent: F64) -> Point {
  leg = Leg.all.first_where(it => percent < at_point(it.start) + width_of(it) / 2.0)
  leg?.start else Point.unloaded
}

expect [-20.0, 4.0, 4.5, 49.0, 51.0, 130.0].map(nearest_point)
  == [Point.works, Point.works, Point.on_truck, Point.on_board, Point.arrived, Point.unloaded]
