// What the chart draws. Times are hours since the cycle began.
import ../share/gigabytes { Gb }
import ./forecast { Pool, Range }

// `known` is the sum of the latest readings at that hour, and `total` is an estimate in MB.
pub data Point { hour: Int, known: Gb, total: Range }

pub data Course { now: Int, points: List<Point> }

// There's a point wherever a line can bend: at each midnight, reading and leaving, and now.
pub fn of(pool: Pool) -> Course {
  var hours = Set.of([pool.now])
  for day in 0..=pool.days { hours.add(day * 24) }
  for phone in pool.phones {
    for sample in phone.samples { hours.add(sample.hour) }
    if phone.left_at is some(hour) { hours.add(hour) }
  }

  points = hours.keys().sorted().map(hour => Point {
    hour,
    known: gigabytes.from_mb(pool.phones.sum(phone => phone.known_at(hour))),
    total: pool.course_at(hour),
  })

  Course { now: pool.now, points }
}
