// Plays generated days in a family's life on the real server and on a plain model, and compares
// them after each step. The model is written from NOTES.md, and calls none of the app's code. It
// also says which requests have to be accepted, which no rule about saved data can.
import calls { Edit, Seen }
import test_tabs { wait }
import time { Date }
import server/scenarios { TestClient, kill, start }
import ../share/gigabytes { Counter, Gb }
import ../share/starting_figure { StartingFigure }
import ../share/terms { Terms }
import ./account { signed_in }
import ./board { Board }
import ./helpers {
  address, board_of, change_terms, family_terms, first_offer, latest, own_plan, relative, top_up,
  with_plan,
}
import ./history
import ./invitations
import ./main { play }
import ./plans
import ./readings
import ./family
import ./top_ups { TopUp }
import ./carried_over
import ./starting_figures
import ./wall_clock { short }

// There are few of each, so that steps often collide. Ann is the account holder.
type Who = ann | bo | cy
type SmallTotal = Int where 0 <= it <= 4

table Back  | days: Int {
  today     | 0
  yesterday | 1
  last_week | 7
  tomorrow  | -1
}

table Pause | minutes: Int {
  short     | 40
  overnight | 15 * 60
  days      | 4 * 24 * 60
  weeks     | 13 * 24 * 60
}

table Renewal | day: Int {
  first       | 1
  second      | 2
  middle      | 15
  late        | 28
  last        | 31
}

// None of these has daylight saving time.
table Place | zone: Str          | offset: Int {
  utc       | "UTC"              | 0
  honolulu  | "Pacific/Honolulu" | -10
  tokyo     | "Asia/Tokyo"       | 9
}

type Step =
  | enter(Who, SmallTotal, Back)
  | enter_now(Who, SmallTotal)
  | take_back(Who)
  | pause(Pause)
  | set_renewal(Renewal)
  | renew_on(Renewal)  // The same, but if Ann is asked, she says that the plan really renewed.
  | set_place(Place)
  | move_on(Who)  // A member leaves, a leaver is invited back, and someone who is invited accepts.
  | decline(Who)  // If they're invited. Moving on then invites them again.
  | restart
  | top_up(Who, Back)
  | remove_top_up(is_oldest: Bool)  // Of all that Ann can see, on the board and in History.
  | carry(Who, SmallTotal)
  | turn_carrying(Bool)
  | save_starting_figure(Who, SmallTotal)
  | clear_starting_figure(Who)
  | enter_unaware(Who, SmallTotal)  // From a form that shows no starting figure.

type Steps = List<Step> where it.size <= 24

// ## The model

type Status = member | left | invited | declined
data Entry { who: Who, total: Int, day: Date, hour: Int, entered_at: Moment }

// No two have the same amount, which is in hundredths of a GB.
data Purchase { day: Date, amount: Int }

// A cycle that passes with no reading, extra data or change of terms leaves no trace.
data Period {
  starts: Date,
  renews: Date,
  entries: List<Entry> = [],
  purchases: List<Purchase> = [],
  carried: Int? = none,
  is_used: Bool = false,
}

data Model {
  renewal: Renewal,
  place: Place = :utc,
  statuses: List<Status> = [:member, :member, :member],
  left_at: List<Moment?> = [none, none, none],
  running: Period,
  closed: List<Period> = [],
  carries_over: Bool = false,
  purchases_tried: Int = 0,
  starting_figures: List<StartingFigure?> = [none, none, none],
}

fn today_in(place: Place) -> Date { time.date(Clock.now() + 1h * place.offset) }
fn plus(day: Date, days: Int) -> Date { day.plus_days(days) else panic("too far off") }

fn is_renewal(day: Date, renewal: Renewal) -> Bool {
  day.day == renewal.day or (day.day < renewal.day and plus(day, 1).day == 1)
}

fn period_around(today: Date, renewal: Renewal) -> Period {
  var starts = today, renews = plus(today, 1)
  while not is_renewal(starts, renewal) { starts = plus(starts, -1) }
  while not is_renewal(renews, renewal) { renews = plus(renews, 1) }
  Period { starts, renews }
}

fn Period.latest(self, who: Who) -> Entry? { copy try @entries.last_where(it => it.who == who) }
fn Period.known(self) -> Int { Who.all.sum(who => @latest(who)?.total else 0) }

fn Period.pool(self) -> Int {
  1000 + (@carried else 0) * 100 + @purchases.sum(it => it.amount)
}

fn Period.is_listed(self) -> Bool { not @entries.is_empty() or not @purchases.is_empty() }

fn Period.has_a_fall(self) -> Bool {
  Who.all.any(who => {
    totals = @entries.filter(it => it.who == who).map(it => it.total)
    totals != totals.sorted()
  })
}

fn Model.renew(edit self) {
  if today_in(@place) < @running.renews { return }
  if @running.is_used { @closed.push(@running) }
  @running = period_around(today_in(@place), @renewal)
}

fn Model.subtracted(self, who: Who) -> Counter? {
  figure = try @starting_figures[Int(who)]
  if figure.day != @running.starts { return none }
  figure.amount
}

// This and the next six return whether the request is accepted. `chosen` is none for a reading
// that's taken now, which is never refused for its date.
fn Model.enter(edit self, who: Who, total: Int, chosen: Date?) -> Bool {
  today = today_in(@place)
  if @statuses[Int(who)] is not :member { return false }
  if @starting_figures[Int(who)] is some(figure) and figure.day != @running.starts { return false }
  if chosen is some(day) and (day < @running.starts or day > today) { return false }
  day = chosen else max(today, @running.latest(who)?.day else today)
  if @running.entries.any(it => it.who == who and (it.total > total or it.day > day)) {
    return false
  }

  var hour = if day == today { (Clock.now().ms() / 3_600_000 + @place.offset) % 24 } else { 12 }
  if @running.latest(who) is some(latest) and latest.day == day {
    hour = if chosen is none and day > today { latest.hour } else { max(hour, latest.hour) }
  }

  @running.entries.push(Entry { who, total, day, hour, entered_at: Clock.now() })
  @running.is_used = true
  true
}

fn Model.take_back(edit self, who: Who) -> Bool {
  at = @running.entries.find_last_where(it => it.who == who) else return false
  if Clock.now() - @running.entries[at].entered_at >= 1h { return false }
  _ = @running.entries.remove(at)
  true
}

fn Model.top_up(edit self, who: Who, bought: Purchase) -> Bool {
  if who is not :ann or bought.day < @running.starts or bought.day > today_in(@place) {
    return false
  }

  @running.purchases.push(bought)
  @running.is_used = true
  true
}

fn Model.remove_top_up(edit self, amount: Int) -> Bool {
  at = @running.purchases.find_where(it => it.amount == amount) else return false
  _ = @running.purchases.remove(at)
  true
}

fn Model.carry(edit self, who: Who, amount: Int) -> Bool {
  if who is not :ann or not @carries_over { return false }
  @running.carried = amount
  @running.is_used = true
  true
}

fn Model.save_starting_figure(edit self, who: Who, amount: Counter) -> Bool {
  if @statuses[Int(who)] is not :member { return false }
  @starting_figures[Int(who)] = StartingFigure { amount, day: @running.starts }
  true
}

fn Model.set_terms(edit self, renewal: Renewal, place: Place, has_renewed: Bool) -> Bool {
  var next = period_around(today_in(place), renewal), closed = copy @closed
  is_asked = next.starts > @running.starts and not @running.entries.is_empty()
  if next.starts < @running.starts {
    next.entries = (closed.flat_map(it => copy it.entries) + @running.entries)
      .filter(it => it.day >= next.starts)
      .sorted_by(it => (it.day, it.hour))
    if next.entries.any(it => it.day >= next.renews) or next.has_a_fall() { return false }
    next.purchases =
      closed.flat_map(it => it.purchases.filter(one => one.day >= next.starts)) + @running.purchases
    for edit period in closed {
      period.purchases.retain(it => it.day < next.starts)
      period.entries.retain(it => it.day < next.starts)
      period.renews = min(period.renews, next.starts)
    }

    closed.retain(it => it.is_listed())
  } else if @running.entries.all(it => next.starts <= it.day < next.renews)
      and not (is_asked and has_renewed) {
    next.entries = @running.entries
    next.purchases = @running.purchases
    if next.starts == @running.starts { next.carried = @running.carried }
  } else {
    next.purchases = @running.purchases.filter(it => it.day >= next.starts)
    closed.push(Period {
      ..@running,
      purchases: @running.purchases.filter(it => it.day < next.starts),
    })
  }

  if next.purchases.any(it => it.day < next.starts or it.day >= next.renews) { return false }
  if closed.any(it => it.starts == next.starts or it.starts >= next.renews) { return false }
  next.is_used = true
  self = Model { ..self, renewal, place, running: next, closed }
  true
}

// Whether a reading has stopped counting, counts again, or has been given a later first day, or a
// top-up has come back.
fn Model.needs_answer_since(self, before: Model) -> Bool {
  @running.entries.size != before.running.entries.size
    or @running.purchases.size > before.running.purchases.size
    or (@running.starts > before.running.starts and not @running.entries.is_empty())
}

// ## The server

fn terms_for(renewal: Renewal, place: Place) -> Terms {
  Terms { ..family_terms, allowance: 10, renewal_day: renewal.day, zone: place.zone }
}

// A broken rule or a panic isn't a refusal, and fails the test.
fn is_accepted(send: fn() fails calls.CallError, is_forbidden: Bool = false) -> Bool {
  send() catch e {
    expect if is_forbidden {
      e.kind is :forbidden | :not_found
    } else {
      e.kind is :invalid | :not_found
    }

    return false
  }

  true
}

fn take_step(step: Step, edit model: Model, edit clients: List<TestClient>) {
  match step {
    :enter(who, total, back) => {
      day = plus(today_in(model.place), -back.days)
      call = Server.readings.enter(
        model.running.starts,
        Gb.units(total * 100),
        day,
        subtracted: model.subtracted(who),
      )
      expect is_accepted(() => clients[Int(who)].send(call)) == model.enter(who, total, day)
    }
    :enter_now(who, total) => {
      call = Server.readings.enter(
        model.running.starts,
        Gb.units(total * 100),
        none,
        subtracted: model.subtracted(who),
      )
      expect is_accepted(() => clients[Int(who)].send(call)) == model.enter(who, total, none)
    }
    :take_back(who) => if clients[Int(who)].send(Server.readings.mine()) is some(own) {
      call = Server.readings.take_back(Seen.of(own.latest))
      expect is_accepted(() => clients[Int(who)].send(call)) == model.take_back(who)
    }
    :pause(pause) => {
      wait(1m * pause.minutes)
      model.renew()
      clients = Who.all.map(who => signed_in(who.name))  // A session only lasts for 30 days.
    }
    :set_renewal(renewal) => set_terms(edit model, clients[0], renewal, model.place)
    :renew_on(renewal) => set_terms(edit model, clients[0], renewal, model.place, has_renewed: true)
    :set_place(place) => set_terms(edit model, clients[0], model.renewal, place)
    :move_on(who) => if who is not :ann {
      move_on(edit model.statuses[Int(who)], who, clients)
      if model.statuses[Int(who)] is :left { model.left_at[Int(who)] = Clock.now() }
    }
    :decline(who) => if model.statuses[Int(who)] is :invited {
      clients[Int(who)].send(Server.invitations.decline(first_offer(clients[Int(who)])))
      model.statuses[Int(who)] = :declined
    }
    :restart => {
      kill()
      start([])
    }
    :top_up(who, back) => {
      model.purchases_tried += 1
      bought = Purchase {
        day: plus(today_in(model.place), -back.days),
        amount: model.purchases_tried,
      }

      call = Server.top_ups.record(model.running.starts, Gb.units(bought.amount), bought.day)
      expect is_accepted(() => clients[Int(who)].send(call), is_forbidden: who is not :ann)
        == model.top_up(who, bought)
    }
    :remove_top_up(is_oldest) => {
      past = clients[0].send(Server.history.past_cycles())
      all = past.reversed().flat_map(it => copy it.top_ups) + board_of(clients[0]).top_ups
      chosen = (if is_oldest { all.first() } else { all.last() }) else return
      call = Server.top_ups.remove(Seen.of(chosen))
      expect is_accepted(() => clients[0].send(call)) == model.remove_top_up(chosen.amount.units)
    }
    :carry(who, amount) => {
      call = Server.carried_over.enter(model.running.starts, Gb.units(amount * 100))
      expect is_accepted(() => clients[Int(who)].send(call), is_forbidden: who is not :ann)
        == model.carry(who, amount)
    }
    :turn_carrying(is_on) => {
      clients[0].send(Server.carried_over.turn(is_on))
      model.carries_over = is_on
      if not is_on { model.running.carried = none }
    }
    :save_starting_figure(who, whole) => {
      amount = Gb.units(whole * 100)
      call = Server.starting_figures.save(model.running.starts, amount)
      expect is_accepted(() => clients[Int(who)].send(call))
        == model.save_starting_figure(who, amount)
    }
    :clear_starting_figure(who) => if clients[Int(who)].send(Server.starting_figures.mine())
        is some(own) {
      clients[Int(who)].send(Server.starting_figures.clear(Seen.of(own)))
      model.starting_figures[Int(who)] = none
    }
    :enter_unaware(who, total) => {
      call = Server.readings.enter(model.running.starts, Gb.units(total * 100), none)
      expect is_accepted(() => clients[Int(who)].send(call))
        == (model.subtracted(who) is none and model.enter(who, total, none))
    }
  }
}

// The terms are first sent with no agreement, which has to work just when there's nothing to ask.
fn set_terms(
  edit model: Model,
  holder: TestClient,
  take renewal: Renewal,
  take place: Place,
  has_renewed: Bool = false,
) {
  (before, terms) = (copy model, terms_for(renewal, place))
  is_allowed = model.set_terms(renewal, place, has_renewed)
  unagreed = Server.plans.set_terms(Edit.of(terms_for(before.renewal, before.place), terms))
  expect is_accepted(() => { _ = holder.send(unagreed) })
    == (is_allowed and not model.needs_answer_since(before))
  expect is_accepted(() => change_terms(holder, terms, has_renewed: has_renewed)) == is_allowed
}

fn move_on(edit status: Status, who: Who, clients: [TestClient]) {
  client = clients[Int(who)]
  match status {
    :member => client.send(Server.family.leave(own_plan(client)))
    :left | :declined => clients[0].send(Server.invitations.invite(who.name, address(who.name)))
    :invited => client.send(Server.invitations.accept(first_offer(client)))
  }

  status = match status {
    :member => :left
    :left | :declined => :invited
    :invited => :member
  }
}

fn compare(model: Model, clients: [TestClient]) {
  board = board_of(clients[0])
  expect (board.cycle.starts, board.cycle.renews) == (model.running.starts, model.running.renews)
  expect board.known.units == model.running.known() * 100
  for who in Who.all {
    (status, latest) = (model.statuses[Int(who)], model.running.latest(who))
    listed = board.people.filter(it => it.name == who.name)
    has_just_left = model.left_at[Int(who)] is some(at)
      and time.date(at + 1h * model.place.offset) >= model.running.starts
    expect listed.size
      == if status is not :left or has_just_left or latest is not none { 1 } else { 0 }
    expect listed.all(it => it.standing.name == status.name)
    expect listed.first()?.reading.map(it => (it.total.units, it.day))
      == latest.map(it => (it.total * 100, it.day))
    expect clients[Int(who)].send(Server.board.current())?.known
      == if status is :member { some(board.known) } else { none }
    expect clients[Int(who)].send(Server.invitations.mine()).size
      == if status is :invited { 1 } else { 0 }
    expect clients[Int(who)].send(Server.starting_figures.mine())
      == if status is :member { model.starting_figures[Int(who)] } else { none }
  }

  entries = clients[0].send(Server.history.this_cycle()).reversed()
  for who in Who.all {
    expect entries.filter(it => it.name == who.name).map(it => (it.day, it.total.units))
      == model.running.entries.filter(it => it.who == who).map(it => (it.day, it.total * 100))
  }

  past = clients[0].send(Server.history.past_cycles())
  expect past.map(it => (it.starts, plus(it.last_day, 1), it.known.units))
    == model.closed.reversed()
      .filter(it => it.is_listed())
      .map(it => (it.starts, it.renews, it.known() * 100))

  expect board.carries_over == model.carries_over
  expect_pool(model.running, board.pool, board.cycle.carried_over, board.top_ups)
  for i, period in model.closed.reversed().filter(it => it.is_listed()) {
    expect_pool(period, past[i].pool, past[i].carried_over, past[i].top_ups)
  }

  expect_parts_agree(board)
}

fn expect_pool(period: Period, pool: Gb, carried: Gb?, top_ups: [TopUp]) {
  expect pool.units == period.pool() and carried?.units == period.carried.map(it => it * 100)
  expect top_ups.map(it => (it.day, it.amount.units))
    == period.purchases.map(it => (it.day, it.amount)).sorted()
}

// No claim covers the chart or the run-out dates.
fn expect_parts_agree(board: Board) {
  (points, outlook) = (board.course.points, board.outlook)
  expect points.all(it => it.known.units * 10 <= it.total.low <= it.total.likely <= it.total.high)
  expect points.last()?.known == board.known and points.last()?.total == outlook.at_renewal
  expect outlook.unseen.likely == board.people.sum(it => it.unseen.likely)
  expect (outlook.run_out.earliest is not none)
    == (outlook.at_renewal.high >= board.pool.units * 10)
  expect (outlook.run_out.likely is not none)
    == (outlook.at_renewal.likely >= board.pool.units * 10)
}

fn model_after(renewal: Renewal, steps: [Step]) -> Model {
  ann = with_plan("ann", terms_for(renewal, :utc))
  var clients: List<TestClient> = [copy ann, relative(ann, "bo"), relative(ann, "cy")]
  running = Period { ..period_around(today_in(:utc), renewal), is_used: true }
  var model = Model { renewal, running }
  for step in steps {
    take_step(step, edit model, edit clients)
    compare(model, clients)
  }

  model
}

fn play_steps(renewal: Renewal, steps: [Step]) {
  play(() => { _ = model_after(renewal, steps) })
}

test "the server agrees with a plain model" (renewal: Renewal, steps: Steps)
    with scenarios, test_tabs {
  set_time_limit(5m)
  play_steps(renewal, steps)
}

// Generated steps seldom get this far.
test "the server agrees with the model through fresh starts, renewals and a change of zone"
    with scenarios, test_tabs {
  play_steps(:second, [
    :enter(:bo, 2, :last_week),
    :enter_now(:cy, 3),
    :set_renewal(:last),
    :set_renewal(:second),
    :enter_now(:bo, 1),
    :move_on(:bo),
    :move_on(:bo),
    :set_renewal(:first),
    :set_place(:honolulu),
    :pause(:weeks),
    :move_on(:bo),
    :enter_now(:bo, 4),
    :take_back(:bo),
    :pause(:weeks),
    :pause(:days),
    :pause(:overnight),
    :restart,
    :set_place(:honolulu),
    :enter_now(:ann, 1),
    :set_place(:tokyo),
    :set_renewal(:second),
  ])
}

test "the server agrees with the model when a leaver declines, and is asked again next cycle"
    with scenarios, test_tabs {
  play_steps(:second, [
    :enter_now(:bo, 2),
    :move_on(:bo),
    :move_on(:bo),
    :decline(:bo),
    :enter_now(:bo, 3),
    :restart,
    :pause(:days),
    :move_on(:bo),
    :move_on(:bo),
    :enter_now(:bo, 1),
  ])
}

test "the server agrees with the model when the date goes back" with scenarios, test_tabs {
  play_steps(:middle, [
    :enter_now(:bo, 1),
    :set_place(:honolulu),
    :enter_now(:bo, 2),
    :enter(:bo, 3, :today),
    :enter_now(:cy, 1),
    :take_back(:bo),
    :pause(:overnight),
    :enter_now(:bo, 3),
  ])
}

test "the server agrees with the model when new dates overlap a closed cycle"
    with scenarios, test_tabs {
  play_steps(:second, [
    :enter(:bo, 2, :last_week),
    :pause(:overnight),
    :set_renewal(:late),
    :set_renewal(:middle),
    :enter_now(:bo, 1),
    :set_place(:tokyo),
    :set_renewal(:first),
  ])
}

test "the server agrees with the model when the first day moves later" with scenarios, test_tabs {
  play_steps(:second, [
    :set_renewal(:middle),
    :enter_now(:bo, 2),
    :set_renewal(:late),
    :enter_now(:bo, 1),
    :renew_on(:first),
    :enter_now(:bo, 1),
  ])
}

// ## Dates that keep moving

type Move =
  | read(Who, SmallTotal, Back)
  | day(Renewal, has_renewed: Bool)
  | zone(Place)
  | pause(Pause)

type Moves = List<Move> where 6 <= it.size <= 16

// With fewer kinds of step, far more of these bring readings back.
test "the server agrees with the model as the dates keep moving" (renewal: Renewal, moves: Moves)
    with scenarios, test_tabs {
  set_time_limit(5m)
  play_steps(renewal, moves.map(move => match move {
    :read(who, total, back) => if back is :tomorrow {
      Step.enter_now(who, total)
    } else {
      Step.enter(who, total, back)
    }
    :day(day, has_renewed) => if has_renewed { Step.renew_on(day) } else { Step.set_renewal(day) }
    :zone(place) => Step.set_place(place)
    :pause(pause) => Step.pause(pause)
  }))
}

test "the server agrees with the model when several closed cycles come back at once"
    with scenarios, test_tabs {
  play_steps(:second, [
    :enter(:bo, 1, :last_week),
    :enter_now(:bo, 3),
    :enter_now(:cy, 1),
    :move_on(:cy),
    :renew_on(:middle),
    :enter(:bo, 2, :yesterday),
    :renew_on(:late),
    :enter_now(:bo, 4),
    :renew_on(:first),
    :enter_now(:bo, 3),
    :set_renewal(:second),
    :take_back(:bo),
    :set_renewal(:second),
    :take_back(:bo),
    :restart,
    :pause(:days),
    :set_renewal(:late),
  ])
}

// ## Extra data

type ExtraMove =
  | read(Back)
  | top_up(Back)
  | remove_top_up(is_oldest: Bool)
  | carry(SmallTotal)
  | day(Renewal, has_renewed: Bool)
  | zone(Place)
  | pause(Pause)

type ExtraMoves = List<ExtraMove> where 6 <= it.size <= 16

fn steps_for(moves: [ExtraMove]) -> List<Step> {
  var steps: List<Step> = [:turn_carrying(true)]
  for move in moves {
    steps.push(match move {
      :read(back) => :enter(:bo, 2, back)
      :top_up(back) => :top_up(:ann, back)
      :remove_top_up(is_oldest) => :remove_top_up(is_oldest)
      :carry(amount) => :carry(:ann, amount)
      :day(day, has_renewed) => if has_renewed { :renew_on(day) } else { :set_renewal(day) }
      :zone(place) => :set_place(place)
      :pause(pause) => :pause(pause)
    })
  }

  steps
}

test "the server agrees with the model as the dates move around extra data" (
  renewal: Renewal,
  moves: ExtraMoves,
) with scenarios, test_tabs {
  set_time_limit(5m)
  play_steps(renewal, steps_for(moves))
}

test "the server agrees with the model when overlapping cycles have extra data"
    with scenarios, test_tabs {
  play_steps(:second, steps_for([
    :read(:today),
    :top_up(:last_week),
    :top_up(:yesterday),
    :carry(1),
    :day(:middle, true),
    :read(:today),
    :carry(2),
    :day(:late, false),
    :day(:late, true),
    :top_up(:today),
    :remove_top_up(true),
    :carry(3),
    :day(:middle, false),
    :pause(:weeks),
    :pause(:days),
    :top_up(:yesterday),
    :day(:second, false),
    :day(:late, false),
  ]))
}

// ## Starting figures

test "the server agrees with the model as a figure outlasts its cycle and its owner's leaving"
    with scenarios, test_tabs {
  play_steps(:second, [
    :save_starting_figure(:bo, 3),
    :enter_unaware(:bo, 1),
    :enter(:bo, 1, :last_week),
    :renew_on(:first),
    :enter_unaware(:bo, 2),
    :set_renewal(:second),
    :enter_unaware(:bo, 3),
    :move_on(:bo),
    :save_starting_figure(:bo, 4),
    :move_on(:bo),
    :move_on(:bo),
    :enter_now(:bo, 3),
    :pause(:overnight),
    :save_starting_figure(:cy, 0),
    :restart,
    :enter_now(:bo, 1),
    :enter_unaware(:cy, 1),
    :clear_starting_figure(:cy),
    :enter_unaware(:cy, 1),
  ])
}

test "the server agrees with the model as readings move or are taken back under an old figure"
    with scenarios, test_tabs {
  play_steps(:second, [
    :save_starting_figure(:bo, 3),
    :enter_now(:bo, 1),
    :enter_now(:bo, 2),
    :set_renewal(:middle),
    :enter_now(:bo, 3),
    :take_back(:bo),
    :renew_on(:late),
    :set_renewal(:middle),
    :take_back(:bo),
    :enter_unaware(:bo, 1),
    :save_starting_figure(:bo, 2),
    :enter_now(:bo, 1),
  ])
}

// ## Days that refusals promise

// `begins` is when the day after the refused dates begins, as the holder would read the message.
data Refused { renewal: Renewal, place: Place, message: Text, begins: Moment, is_promised: Bool }

// Tries every renewal day in every zone.
fn refusals(model: Model, holder: TestClient) -> List<Refused> {
  var found = List<Refused>()
  for renewal in Renewal.all {
    for place in Place.all {
      terms = terms_for(renewal, place)
      _ = holder.send(Server.plans.choices_for(terms)) catch e {
        change = Edit.of(terms_for(model.renewal, model.place), terms)
        expect holder.send(Server.plans.set_terms(change)) fails same and same.message == e.message

        day = period_around(today_in(place), renewal).renews
        is_promised = e.message.contains("You can make this change")
        expect is_promised == e.message.contains("this change from {short(day)}.")
        clock = if is_promised and not e.message.contains(place.zone) { model.place } else { place }
        begins = day.start_of_day() - 1h * clock.offset
        found.push(Refused { renewal, place, message: e.message, begins, is_promised })
      }
    }
  }

  found
}

// Ann waits for the first and last hours of each such day, and enters nothing meanwhile.
fn expect_promises_kept(take model: Model) {
  ann = signed_in("ann")
  (refused, removable) = (refusals(model, ann), board_of(ann).top_ups)
  for it in refused {
    expect it.message.contains("You can remove")
      == removable.any(one => it.message.contains("the {gigabytes.exact(one.amount)} top-up"))
  }

  var tries = List<(Moment, Int)>(), goes_through = List.filled(refused.size, true)
  for i, it in refused { tries.extend([(it.begins, i), (it.begins + 23h + 50m, i)]) }
  for (at, i) in tries.sorted() {
    if at > Clock.now() { wait(at - Clock.now()) }
    model.renew()
    it = refused[i]
    for has_renewed in [false, true] {
      var trial = copy model
      if not trial.set_terms(it.renewal, it.place, has_renewed) { goes_through[i] = false }
    }

    if it.is_promised {
      expect signed_in("ann")
        .send(Server.plans.choices_for(terms_for(it.renewal, it.place))) succeeds
    }
  }

  // A top-up from before the new first day is the one refusal that isn't about waiting.
  for i, it in refused {
    expect it.is_promised == goes_through[i] or (goes_through[i] and it.message.contains("top-up"))
  }
}

type Turn = renew_on(Renewal) | zone(Place) | pause(Pause)

// Each reading is lower than the last, so that bringing two back together is refused.
data Round { is_read: Bool, turn: Turn, top_up: Back? }
type Rounds = List<Round> where 2 <= it.size <= 5

test "a refusal promises a day just when the change would go through on it" (
  renewal: Renewal,
  rounds: Rounds,
) with scenarios, test_tabs {
  set_time_limit(5m)
  var steps = List<Step>()
  for i, round in rounds {
    if i < 2 or round.is_read { steps.push(:enter_now(:bo, 4 - i)) }
    steps.push(match round.turn {
      :renew_on(day) => :renew_on(day)
      :zone(place) => :set_place(place)
      :pause(pause) => :pause(pause)
    })

    if round.top_up is some(back) { steps.push(:top_up(:ann, back)) }
  }

  play(() => expect_promises_kept(model_after(renewal, steps)))
}
