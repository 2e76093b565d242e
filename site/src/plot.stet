// The chart's geometry. Hours and MB become places in a drawing that's stretched to fit its box.
import time
import ../../share/gigabytes { in_mb }
import ../../src/board { Board }
import ../../src/course { Course, Point }
import ../../src/forecast { Range }

pub const width = 1000
pub const height = 400

// `top` is the amount at the drawing's top edge.
pub data Scale { hours: Int, top: Int }

// A forecast that's far over the pool runs off the top, so that the crossing stays readable.
pub fn scale_for(course: Course, pool: Int) -> Scale {
  last = course.points.last() else panic("a course has a point for each day")
  so_far = course.points.first_where(point => point.hour == course.now)?.total.likely else 0
  highest = max(max(pool, so_far), min(last.total.high, pool * 3 / 2))
  Scale { hours: last.hour, top: highest * 11 / 10 }
}

pub fn Scale.x(self, hour: Int) -> Int { hour * width / @hours }
pub fn Scale.y(self, mb: Int) -> Int { height - mb * height / @top }

fn Scale.place(self, hour: Int, mb: Int) -> Text { "{@x(hour)},{@y(mb)}" }

pub fn Scale.line(self, points: [Point], part: fn(Range) -> Int) -> Text {
  points.map(point => @place(point.hour, part(point.total))).join(" ")
}

// The area between the bottom and the top of the range.
pub fn Scale.band(self, points: [Point]) -> Text {
  "{@line(points, it => it.high)} {@line(points.reversed(), it => it.low)}"
}

// The area under the likely total, up to `now`.
pub fn Scale.likely_area(self, course: Course) -> Text {
  so_far = course.points.filter(point => point.hour <= course.now)
  "{@place(0, 0)} {@line(so_far, it => it.likely)} {@place(course.now, 0)}"
}

// What's known only rises at a reading, so its area is a staircase.
pub fn Scale.known_area(self, course: Course) -> Text {
  var corners: List<Text> = [@place(0, 0)], level = 0
  for point in course.points {
    known = in_mb(point.known)
    if point.hour > course.now or known == level { continue }
    corners.extend([@place(point.hour, level), @place(point.hour, known)])
    level = known
  }

  corners.extend([@place(course.now, level), @place(course.now, 0)])
  corners.join(" ")
}

// The pool steps up as each top-up's day begins.
pub fn Scale.pool_line(self, board: Board) -> Text {
  var level = in_mb(board.pool) - board.top_ups.sum(it => in_mb(it.amount))
  var corners: List<Text> = [@place(0, level)]
  for top_up in board.top_ups {
    hour = time.days_between(board.cycle.starts, top_up.day) * 24
    corners.push(@place(hour, level))
    level += in_mb(top_up.amount)
    corners.push(@place(hour, level))
  }

  corners.push(@place(@hours, level))
  corners.join(" ")
}

// The amounts to rule a line at, which are at most five round numbers.
pub fn Scale.ticks(self) -> List<Int> {
  var power = 10
  while power * 25 < @top { power *= 10 }
  step = [power, power * 2].first_where(it => it * 5 >= @top) else power * 5
  List.filled_by(@top.ceil_div(step), i => i * step)
}

// The hour at which the likely total reaches `pool`.
pub fn crossing(points: [Point], pool: Int) -> Int? {
  at = try points.find_where(point => point.total.likely >= pool)
  if at == 0 { return 0 }
  (under, over) = (points[at - 1], points[at])
  rise = over.total.likely - under.total.likely
  under.hour + (over.hour - under.hour) * (pool - under.total.likely) / rise
}

expect Scale { hours: 1, top: 44_000 }.ticks() == [0, 10_000, 20_000, 30_000, 40_000]
expect Scale { hours: 1, top: 5500 }.ticks() == [0, 2000, 4000]
expect Scale { hours: 1, top: 11 }.ticks() == [0, 10]
