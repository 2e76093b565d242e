// How the page writes dates, and names the pool.
import locale
import time { Date }
import ../../share/cycle { Cycle }
import ../../src/board { Board }

pub fn day(date: Date) -> Text { locale.date(date, :month_and_day) }

pub fn weekday_and_day(date: Date) -> Text { "{locale.date(date, :short_weekday)}, {day(date)}" }

pub fn dates(cycle: Cycle) -> Text { "{day(cycle.starts)} – {day(cycle.last_day())}" }

pub fn ago(date: Date, today: Date) -> Text {
  days = time.days_between(date, today)
  if days <= 0 { "today" } else if days == 1 { "yesterday" } else { "{days} days ago" }
}

pub fn pool(board: Board) -> Text {
  if board.pool == board.cycle.allowance { "allowance" } else { "pool" }
}
