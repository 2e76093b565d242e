// Days on which someone expects to use more than usual.
import calls { Seen }
import time { Date }
import server/backend { Now, User }
import ../share/gigabytes { Flagged }
import ./access { Viewer }
import ./account
import ./state { HeavyDay, Raise, State }
import ./wall_clock { WallTime }

const days_to_flag_ahead = 60

pub type Note = state.Note

pub data Flag { day: Date, extra: Flagged, note: Note }

pub data ListedFlag { key id: Text, flag: Flag, name: Text, is_mine: Bool }

// Today's and later ones, soonest first. This leaves out anyone who has left, unless they've been
// invited back.
export query upcoming(user: User, db: State, now: Now) -> List<ListedFlag> {
  viewer = access.find_viewer(db, user) else return []
  today = viewer.wall_time(now).day
  var flags = viewer.heavy_days_from(db, today)
  names = names_of_counted(db, viewer)
  flags.retain(((_, person_id), _) => names.has(person_id))
  flags.map(((day, person_id), saved) => ListedFlag {
    id: "{day} {person_id}",
    flag: shown(day, saved),
    name: names[person_id],
    is_mine: person_id == viewer.id,
  })
}

// By user id, as the board has them.
fn names_of_counted(db: State, viewer: Viewer) -> Map<Text, Text> {
  var names = Map<Text, Text>()
  for id in viewer.member_ids(db) { names[id] = account.name_of(db, id) }
  for _, invitation in viewer.invitations(db) {
    if invitation.user_id is some(id) { names[id] = invitation.name }
  }

  names
}

fn shown(day: Date, saved: HeavyDay) -> Flag { Flag { day, extra: saved.extra, note: saved.note } }

// This replaces any flag that the user has for that day.
export mutation add(user: User, edit db: State, now: Now, flag: Flag) {
  viewer = access.member(db, user)
  clock = viewer.wall_time(now)
  days_ahead = time.days_between(clock.day, flag.day)
  if days_ahead < 0 {
    fail calls.invalid("That day has passed. Enter a new reading instead.", field: "day")
  }

  if days_ahead > days_to_flag_ahead {
    fail calls.invalid("Choose a day within the next {days_to_flag_ahead} days.", field: "day")
  }

  from_hour = first_hour_to_come(flag.day, db, viewer, now)
  saved = viewer.own_heavy_day(db, flag.day)
    else HeavyDay { extra: flag.extra, note: flag.note, from_hour }
  viewer.save_own_heavy_day(edit db, flag.day, HeavyDay {
    ..saved,
    extra: flag.extra,
    note: flag.note,
    raises: raises_to(flag.extra, saved, from_hour),
  })
}

// What's added to a flag mustn't explain a reading that's already in, even one that the plan's
// clock has gone back over. Last cycle's count too, since they set the first guess.
fn first_hour_to_come(day: Date, db: State, viewer: Viewer, now: Moment) -> Size {
  running = viewer.cycle(db, now)
  var first = viewer.wall_time(now).hours()
  for cycle in [viewer.guessed_from(db, running) else running, running] {
    if viewer.own_tally(db, cycle).readings.last() is some(latest) {
      first = max(first, latest.taken.hours())
    }
  }

  max(0, first - WallTime { day, hour: 0 }.hours())
}

// Lowering a flag undoes its latest raises. Two raises in the same hour are one.
fn raises_to(extra: Flagged, saved: HeavyDay, from_hour: Size) -> List<Raise> {
  var raises = saved.raises.filter(it => it.above < extra)
  if extra > saved.extra and from_hour != (raises.last()?.from_hour else saved.from_hour) {
    raises.push(Raise { above: saved.extra, from_hour })
  }

  raises
}

export mutation remove(user: User, edit db: State, seen: Seen<Flag>) {
  viewer = access.member(db, user)
  day = seen.value.day
  saved = viewer.own_heavy_day(db, day) else fail calls.not_found("You haven't flagged that day.")
  seen.check_unchanged(shown(day, saved))
  db.heavy_days.remove((viewer.plan_id, day, viewer.id))
}
