// Read 6 GB after 9 days, with a first guess of 1 GB a day. That's 9 GB over 12 days.
const steady = Phone { samples: [Sample { hour: 216, used: 6000 }], usual_pace: 1000 }

test "a pace blends the latest reading with the first guess" {
  expect steady.pace() == 750
  expect Phone { usual_pace: 1000 }.pace() == 1000
}

test "an estimate starts at the latest reading, and grows with the silence" {
  expect steady.unseen_by(each(0, 216)) == Estimate {}
  expect steady.unseen_by(216 + 96) == Estimate { likely: 3000, doubt: 780 }  // 26% of 4 days
}

test "with no reading, all of the cycle so far is estimated, with the most doubt" {
  expect Phone { usual_pace: 1000 }.unseen_by(48) == Estimate { likely: 2000, doubt: 1200 }
}

test "a heavy day adds its amount as it passes" {
  phone = Phone { ..steady, bursts: [Burst { from: 240, until: 264, flagged: 2000 }] }
  expect phone.unseen_by(240).likely == 750
  expect phone.unseen_by(252).likely == 1125 + 1000
  expect phone.unseen_by(312) == Estimate { likely: 5000, doubt: 1780 }
}

test "a heavy day that a reading covers isn't counted again, or taken for a habit" {
  phone = Phone { ..steady, bursts: [Burst { from: 24, until: 48, flagged: 1200 }] }
  expect phone.pace() == 650 and phone.unseen_by(240).likely == 650
  expect Phone { ..steady, bursts: [Burst { from: 24, until: 48, flagged: 9000 }] }.pace() == 500
}

test "two heavy days can't both explain the same rise" {
  samples = [Sample { hour: 120, used: 4800 }] + steady.samples
  bursts = [
    Burst { from: 144, until: 168, flagged: 1200 },
    Burst { from: 168, until: 192, flagged: 1200 },
  ]
  expect Phone { ..steady, samples, bursts }.pace() == 650
}

test "a reading that's corrected within its hour still shows a heavy day" {
  too_low = Sample { hour: 216, used: 100 }
  bursts = [Burst { from: 24, until: 48, flagged: 1200 }]
  expect Phone { ..steady, samples: [too_low] + steady.samples, bursts }.pace() == 650
}

test "someone who has left is estimated up to that hour, with their heavy days until then" {
  bursts = [
    Burst { from: 240, until: 264, flagged: 2000 },
    Burst { from: 288, until: 312, flagged: 9000 },
  ]
  gone = Phone { ..steady, bursts, left_at: 252 }
  expect gone.known() == 6000 and gone.pace() == 0 and gone.unseen_by(240).likely == 750
  expect gone.unseen_by(each(252, 700)) == Estimate { likely: 1125 + 1000, doubt: 292 + 500 }
  expect gone.flagged_between(252, 700) == 0
}

test "use is spread evenly between readings" {
  phone = Phone { samples: [Sample { hour: 10, used: 100 }, Sample { hour: 20, used: 500 }] }
  expect [0, 5, 10, 15, 20, 99].map(hour => phone.seen_by(hour)) == [0, 50, 100, 300, 500, 500]
}

// ## Generated days

type Amount = Int where 0 <= it <= 9

// Amounts are in 100 MB for each half of the day. A reading is at noon or at midnight.
data Day { ordinary: Amount, flagged: Amount, has_happened: Bool, is_read: [Bool; 2] }
type Days = List<Day> where it.size <= 8

fn phone_after(days: [Day]) -> Phone {
  var phone = Phone { usual_pace: 500 }, used = 0
  for i, day in days {
    if day.flagged > 0 {
      phone.bursts.push(Burst { from: i * 24, until: i * 24 + 24, flagged: day.flagged * 200 })
    }

    for half, is_read in day.is_read {
      used += 100 * (day.ordinary + if day.has_happened { day.flagged } else { 0 })
      if is_read {
        phone.samples.push(Sample { hour: i * 24 + half * 12 + 12, used })
      }
    }
  }

  phone
}

// The pace of a phone that has no flags, and had used this much at `phone`'s latest reading.
fn pace_with_total(phone: Phone, used: Size) -> Size {
  Phone { samples: [Sample { hour: phone.latest().hour, used }], usual_pace: 500 }.pace()
}

test "what's used between two readings with no heavy day always counts in the pace" (days: Days) {
  phone = phone_after(days)
  var earlier = Sample { hour: 0, used: 0 }, surely_ordinary = 0
  for sample in phone.samples {
    if not phone.bursts.any(it => it.from < sample.hour and earlier.hour < it.until) {
      surely_ordinary += sample.used - earlier.used
    }

    earlier = sample
  }

  expect pace_with_total(phone, surely_ordinary) <= phone.pace()
  expect phone.pace() <= pace_with_total(phone, phone.known())
}

test "heavy days that went as flagged are left out of the pace, up to half the total" (days: Days) {
  phone = phone_after(days.map(day => Day { ..day, has_happened: true }))
  ordinary = phone_after(days.map(day => Day { ..day, flagged: 0 })).known()
  expect phone.pace() == pace_with_total(phone, max(ordinary, phone.known() / 2))
}
