import ./usage { Burst, Sample }

fn read(day: Size, used: Size, usual_pace: Size) -> Phone {
  Phone { samples: [Sample { hour: day * 24, used }], usual_pace }
}

// It's the end of day 12 of 30. The first phone uses 500 MB a day, and was read just now, with 24%
// doubt. The second uses 250, and was read 6 days ago, with 30%.
fn family(pool: Size) -> Forecast {
  Forecast { phones: [read(12, 6000, 500), read(6, 1500, 250)], pool, days: 30, now: 288 }
}

test "readings from different days are brought up to the same hour" {
  forecast = family(30_000)
  expect forecast.known() == 7500
  expect forecast.total_by(288) == Range { low: 8550, likely: 9000, high: 9450 }
  expect forecast.at_renewal() == Range { low: 18_540, likely: 22_500, high: 26_460 }
  expect forecast.course_at(72) == Range { low: 2250, likely: 2250, high: 2250 }
  expect forecast.course_at(288) == forecast.total_by(288)
}

test "the verdict changes just as each total reaches the pool" {
  expect Forecast { ..family(100), phones: [Phone { usual_pace: 500 }] }.verdict() is :no_readings
  expect family(7500).verdict() is :used_up
  expect family(each(7501, 9000)).verdict() is :probably_used_up
  expect family(each(9001, 22_500)).verdict() is :runs_out
  expect family(each(22_501, 26_460)).verdict() is :close
  expect family(26_461).verdict() is :lasts
}

test "the data runs out on the day that the total reaches the pool" {
  expect family(15_000).run_out_day(it => it.likely) == 19  // 750 MB a day for 20 days
  expect family(15_001).run_out_day(it => it.likely) == 20
  expect family(22_501).run_out_day(it => it.likely) is none
}

test "a heavy user's short silence can matter more than a light user's long one" {
  expect family(30_000).most_needed() == 1
  forecast = Forecast { ..family(30_000), phones: [read(1, 50, 50), read(10, 20_000, 2000)] }
  expect forecast.most_needed() == 1
  expect Forecast { ..forecast, phones: [read(12, 6000, 500)] }.most_needed() is none
  expect Forecast { ..forecast, phones: [] }.most_needed() is none
  expect Forecast { ..forecast, phones: [read(6, 1500, 250), read(6, 1500, 250)] }.most_needed()
    == 0
}

test "the daily budget sets heavy days aside, and is never negative" {
  var forecast = family(27_000)
  expect forecast.daily_budget() == 1000
  forecast.phones[0].bursts.push(Burst { from: 480, until: 504, flagged: 9000 })
  expect forecast.daily_budget() == 500
  expect family(8000).daily_budget() == 0
}

test "an amount to buy is the least that passes the total, and doesn't just reach it" {
  expect family(22_400).to_buy() == ToBuy { probably_enough: 200, to_be_safe: 4100 }
  expect family(22_401).to_buy() == ToBuy { probably_enough: 100, to_be_safe: 4100 }
  expect family(22_500).to_buy() == ToBuy { probably_enough: 100, to_be_safe: 4000 }
  expect family(each(26_361, 26_460)).to_buy() == ToBuy { probably_enough: none, to_be_safe: 100 }
  expect family(26_461).to_buy() is none
  expect Forecast { ..family(100), phones: [Phone { usual_pace: 500 }] }.to_buy() is none
}
