// What the chart draws. Times are hours since the cycle began.
import ../share/gigabytes { Gb }
import ./forecast { Forecast, Range }

// `known` is the sum of the latest readings at that hour, and `total` is an estimate in MB.
pub data Point { hour: Int, known: Gb, total: Range }

pub data Course { now: Int, points: List<Point> }

// There's a point wherever a line can bend: at each midnight, reading and leaving, and now.
pub fn of(forecast: Forecast) -> Course {
  var hours = Set.of([forecast.now])
  for day in 0..=forecast.days { hours.add(day * 24) }
  for phone in forecast.phones {
    for sample in phone.samples { hours.add(sample.hour) }
    if phone.left_at is some(hour) { hours.add(hour) }
  }

  points = hours.keys().sorted().map(hour => Point {
    hour,
    known: gigabytes.from_mb(forecast.phones.sum(phone => phone.known_at(hour))),
    total: forecast.course_at(hour),
  })

  Course { now: forecast.now, points }
}
