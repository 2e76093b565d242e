// What the server saves, and the rules that it follows. Rows are held in memory, and each change is
// synced to a log on disk before the reply is sent.
import time { Date }
import server/members
import server/private_rows { Private, Reader }
import server/saved_state
import server/store
import ../share/cycle { Cycle }
import ../share/gigabytes { Bought, Flagged }
import ../share/starting_figure { StartingFigure }
import ../share/terms { Terms }
import ./invariants
import ./roles { Role }
import ./rules
import ./same_readings
import ./tally { Reading, Tally }
import ./top_ups { TopUp }

part state/reading_rows, state/top_up_rows

// A form shows the message that follows each `where`.
pub type UserName = Text
  where not it.is_blank() and it.char_count() <= 100, "Enter a name of up to 100 characters."

pub data Plan { holder_id: Text, terms: Terms, carries_over: Bool = false }

pub data Membership { plan_id: Text }
pub data MembershipIndexes { plan: store.Index<Text> }

pub MembershipIndexes is store.Indexes<Text, Membership> {
  fn add_keys(edit self, _user_id: Text, membership: Membership) { @plan.add(membership.plan_id) }
}

// When someone left or was removed. `headcount` is how many shared the plan until then, counting
// them and anyone invited, so that their even share doesn't change as others come and go.
pub data Departure { at: Moment, headcount: Size }

// `name` is what the family sees until the invitation is accepted. `email` is in lower case.
// `user_id` is the account that had that address when they were invited, if any did. One that's
// declined can't be accepted, but stays, since that phone may still share the data.
pub data Invitation {
  plan_id: Text,
  name: UserName,
  email: Text,
  user_id: Text? = none,
  is_declined: Bool = false,
}

pub data InvitationIndexes { plan: store.Index<Text>, email: store.Index<Text> }

pub InvitationIndexes is store.Indexes<Text, Invitation> {
  fn add_keys(edit self, _id: Text, invitation: Invitation) {
    @plan.add(invitation.plan_id)
    @email.add(invitation.email)
  }
}

pub type Note = Text where it.char_count() <= 80, "Keep the note to 80 characters."

// `extra` is all that's flagged, and `raises` say how it got there, oldest first. `from_hour`
// counts from the day's start. It's 0 unless it was flagged on the day itself, and is only past the
// day's end if the plan's date had gone back.
pub data HeavyDay { extra: Flagged, note: Note, from_hour: Size, raises: List<Raise> = [] }

// What's flagged over `above`, up to any later raise, is used from `from_hour` on.
pub data Raise { above: Flagged, from_hour: Size }

// `cycle_number` is the cycle that it counts in, and is all that new dates can change. The owner of
// `amount` is its plan.
pub data SavedTopUp { cycle_number: Int, amount: Private<Bought> }

pub type State {
  // By user id. Show these to others, and not email addresses.
  pub names: store.Table<Text, UserName> = store.Table(),
  pub plans: store.Table<Text, Plan> = store.Table(),  // by id

  // By user id, so nobody can be on two plans.
  pub memberships: store.Table<Text, Membership, store.InMemory, MembershipIndexes> = store.Table(),
  pub invitations: store.Table<Text, Invitation, store.InMemory, InvitationIndexes> = store.Table(),

  // By plan id and user id. It's their latest, and stays if they come back.
  pub departures: store.Table<(Text, Text), Departure> = store.Table(),

  // Each plan's latest cycle, by plan id. Nothing runs at a renewal, so this may have ended.
  pub cycles: store.Table<Text, Cycle> = store.Table(),
  pub past_cycles: store.Table<(Text, Int), Cycle> = store.Table(),  // by plan id and number

  // By plan id, cycle number and user id. Each row's owner is its plan.
  pub tallies: store.Table<(Text, Int, Text), Private<Tally>> = store.Table(),

  // By plan id, day and user id. Each row's owner is its plan.
  pub heavy_days: store.Table<(Text, Date, Text), Private<HeavyDay>> = store.Table(),

  // By plan id, the day that it was bought and its own id.
  pub top_ups: store.Table<(Text, Date, Text), SavedTopUp> = store.Table(),

  // By plan id and user id. Each row's owner is that person, and not their plan.
  pub starting_figures: store.Table<(Text, Text), Private<StartingFigure>> = store.Table(),
}

pub State is store.Tables

pub const database = saved_state.Database<State>.new()

// Users sign in with an email address that they've shown is theirs. Their session is in a cookie.
pub const store_options: saved_state.Options = saved_state.Options {
  members: members.Options {
    token_transport: :cookie,
    names: :confirmed_emails,
    // So that an admin who leaves can be removed by another. Any admin can then demote or disable
    // the rest, so say that in your README.
    top_role: Role.admin.rank(),
  },
}

pub State is saved_state.Stored {
  keeps_members = true
  keeps_jobs = true
  staff_role = Role.staff.rank()  // The lowest rank for an export that takes `Staff`.

  // This runs after every change, whichever mutation, job or sign-up made it. If a rule is broken,
  // nothing is saved. Each `proved require` also has its rule proved for every mutation, including
  // any that's added later. The order is that of rules.stet.
  fn rules(before: State, after: State, edit tx: saved_state.Tx) {
    // A new table won't compile until it's listed here, as a reminder to give it a rule.
    State {
      names: _,
      plans: _,
      memberships: _,
      invitations: _,
      departures: _,
      cycles: _,
      past_cycles: _,
      tallies: _,
      heavy_days: _,
      top_ups: _,
      starting_figures: _,
    } = after

    (actor, now) = (copy tx.user_id, tx.now)
    address = address_of(tx.members, actor)
    moved_back = rules.earlier_start(before, after, actor, now)

    // ## Accounts

    // This one is only checked.
    tx.guard_rule(
      "only staff can set someone else's name",
      rules.only_staff_rename_others(before, after, actor, tx.role),
    )

    // ## Plans and their people

    only_holder_changes_plan = tx.keeps_rule(
      "only the account holder changes a plan",
      rules.only_holder_changes_plan(before, after, actor),
    )
    proved require only_holder_changes_plan

    holder_closes_alone = tx.keeps_rule(
      "a plan is only closed once its holder is alone on it",
      rules.holder_closes_alone(before, after, actor),
    )
    proved require holder_closes_alone

    only_holder_invites = tx.keeps_rule(
      "only the account holder invites someone",
      rules.only_holder_invites(before, after, actor),
    )
    proved require only_holder_invites

    only_holder_or_joining_ends_invitation = tx.keeps_rule(
      "only the account holder ends an invitation, unless it's accepted",
      rules.only_holder_or_joining_ends_invitation(before, after, actor, address),
    )
    proved require only_holder_or_joining_ends_invitation

    joins_by_invitation = tx.keeps_rule(
      "nobody gets onto a plan unless they start it or accept",
      rules.joins_by_invitation(before, after, actor, address),
    )
    proved require joins_by_invitation

    only_self_or_holder_removes = tx.keeps_rule(
      "only they or the account holder take someone off a plan",
      rules.only_self_or_holder_removes(before, after, actor),
    )
    proved require only_self_or_holder_removes

    departures_are_saved = tx.keeps_rule(
      "the hour that someone leaves is saved, and then stands",
      rules.departures_are_saved(before, after, now),
    )
    proved require departures_are_saved

    holder_stays_on_plan = tx.keeps_rule(
      "the account holder is always on the plan",
      rules.holder_stays_on_plan(before, after),
    )
    proved require holder_stays_on_plan

    // ## Cycles

    only_holder_changes_cycle = tx.keeps_rule(
      "only the account holder changes a cycle's dates or allowance",
      rules.only_holder_changes_cycle(before, after, actor, now),
    )
    proved require only_holder_changes_cycle

    cycles_follow_terms = tx.keeps_rule(
      "a cycle is saved with today's dates, by its plan's terms",
      rules.cycles_follow_terms(before, after, now),
    )
    proved require cycles_follow_terms

    past_cycles_stay = tx.keeps_rule(
      "a past cycle only changes by giving up days to an earlier first day",
      rules.past_cycles_stay(before, after, moved_back),
    )
    proved require past_cycles_stay

    past_cycles_really_ran = tx.keeps_rule(
      "only the cycle that was running becomes a past one",
      rules.past_cycles_really_ran(before, after, moved_back),
    )
    proved require past_cycles_really_ran

    // The next three are proved at the end.
    new_dates_hold_readings = rules.new_dates_hold_readings(before, after)
    tx.guard_rule("new dates never carry a reading into another cycle", new_dates_hold_readings)

    cycles_close_for_a_reason = rules.cycles_close_for_a_reason(before, after, now, moved_back)
    tx.guard_rule(
      "a cycle only closes when it's over, or has readings and gets a later first day",
      cycles_close_for_a_reason,
    )

    no_cycle_starts_over = rules.no_cycle_starts_over(before, after)
    tx.guard_rule("no cycle starts over", no_cycle_starts_over)

    // ## Readings

    only_own_readings = tx.keeps_rule(
      "people only enter their own readings",
      rules.only_own_readings(before, after, actor, moved_back),
    )
    proved require only_own_readings

    settled_readings_stay = tx.keeps_rule(
      "a reading that's an hour old is never changed or removed",
      rules.settled_readings_stay(before, after, now, moved_back),
    )
    proved require settled_readings_stay

    totals_never_fall = tx.keeps_rule(
      "a total only falls when its latest reading is taken back",
      rules.totals_never_fall(before, after, moved_back),
    )
    proved require totals_never_fall

    readings_are_in_their_cycle = tx.keeps_rule(
      "a reading is only saved in the cycle that it was taken in",
      rules.readings_are_in_their_cycle(before, after, moved_back),
    )
    proved require readings_are_in_their_cycle

    readings_are_not_postdated = tx.keeps_rule(
      "a reading is never dated later than now",
      rules.readings_are_not_postdated(before, after, now, moved_back),
    )
    proved require readings_are_not_postdated

    // ## Heavy days

    only_own_heavy_days = tx.keeps_rule(
      "people only flag their own heavy days",
      rules.only_own_heavy_days(before, after, actor),
    )
    proved require only_own_heavy_days

    heavy_days_are_their_plans = tx.keeps_rule(
      "a heavy day can only be opened by its own plan",
      rules.heavy_days_are_their_plans(before, after),
    )
    proved require heavy_days_are_their_plans

    // ## Starting figures

    only_own_starting_figures = tx.keeps_rule(
      "people only save or clear their own starting figure",
      rules.only_own_starting_figures(before, after, actor),
    )
    proved require only_own_starting_figures

    readings_wait_for_starting_figures = tx.keeps_rule(
      "nobody enters a reading while their starting figure is for another first day",
      rules.readings_wait_for_starting_figures(before, after, moved_back),
    )
    proved require readings_wait_for_starting_figures

    // ## Extra data

    only_holder_tops_up = tx.keeps_rule(
      "only the account holder adds or removes a top-up, while its cycle runs",
      rules.only_holder_tops_up(before, after, actor, now),
    )
    proved require only_holder_tops_up

    top_ups_are_only_moved = tx.keeps_rule(
      "a top-up is never altered, and new dates never lose or double one",
      rules.top_ups_are_only_moved(before, after),
    )
    proved require top_ups_are_only_moved

    carried_over_keeps_its_first_day = tx.keeps_rule(
      "a carried-over figure is for one first day, while the setting is on",
      rules.carried_over_keeps_its_first_day(before, after, now),
    )
    proved require carried_over_keeps_its_first_day

    // ## An earlier first day

    closed_cycles_keep_earlier_readings = tx.keeps_rule(
      "a closed cycle keeps its readings from before an earlier first day",
      rules.closed_cycles_keep_earlier_readings(before, after, moved_back),
    )
    proved require closed_cycles_keep_earlier_readings

    // What's proved of this one is `same_readings.are_kept`, below.
    tx.guard_rule(
      "an earlier first day never alters, loses or doubles a reading",
      rules.readings_are_only_moved(before, after, moved_back),
    )

    // ## Proofs that need more than a rule's own test
    // Most rest on the invariants below, which each mutation keeps.

    if not tx.skips_proof {
      proved require if moved_back is not none { same_readings.are_kept(before, after) }
      proved require if invariants.is_valid(before) { invariants.is_valid(after) }
      proved require if invariants.is_valid(before) { new_dates_hold_readings }
      proved require if invariants.is_valid(before) { cycles_close_for_a_reason }
      proved require if invariants.is_valid(before) { no_cycle_starts_over }

      // This is what the last three are for. It's never run, since it's about all of a plan's
      // cycles.
      proved require every plan_id: Text {
        if invariants.is_valid(before) and rules.first_days_differ(before, plan_id) {
          rules.first_days_differ(after, plan_id)
        }
      }
    }
  }

  // These run after every change too, and on all of the rows when a new release starts.
  fn invariants(before: State, after: State, edit checks: saved_state.Checks) {
    checks.guard_rule(
      "a cycle ends on its plan's renewal day",
      invariants.cycles_end_on_renewal_days(before, after),
    )
    proved require if invariants.is_valid(before) and checks.have_passed() {
      invariants.cycles_have_plans(after)
    }

    checks.guard_rule(
      "a plan's latest cycle has its highest number",
      invariants.latest_cycle_has_highest_number(before, after),
    )
    proved require if invariants.is_valid(before) and checks.have_passed() {
      invariants.past_cycles_are_earlier(after) and invariants.no_readings_are_ahead(after)
    }

    checks.guard_rule(
      "a top-up counts in a cycle whose dates hold its day",
      invariants.top_ups_are_in_their_cycles(before, after),
    )
    proved require if invariants.is_valid(before) and checks.have_passed() {
      invariants.no_top_ups_stray(after)
    }

    // This is only checked.
    checks.guard_rule(
      "a closed plan leaves nothing behind",
      invariants.closed_plans_leave_nothing(before, after),
    )
  }
}

// ## Plans and their people

pub fn State.is_on_plan(self, user_id: Str, plan_id: Str) -> Bool {
  // The rules and the code both call this and the next, so only these claims would notice a slip.
  claim result == (@memberships.row(user_id)?.plan_id == plan_id)

  @memberships.get(user_id) is some(membership) and membership.plan_id == plan_id
}

pub fn State.is_held_by(self, plan_id: Str, user_id: Str) -> Bool {
  claim result == (@plans.row(plan_id)?.holder_id == user_id)

  @plans.get(plan_id) is some(plan) and plan.holder_id == user_id
}

// A person's confirmed email address, as invitations have it. Their account keeps any capitals.
pub fn address_of(accounts: members.Members, user_id: Str) -> Text {
  (accounts.get(user_id)?.name else "").lower_ascii()
}

pub fn State.delete_plan(edit self, plan_id: Str) {
  // It removes all of this plan's past cycles, readings, heavy days, top-ups and starting figures,
  // and no other's.
  claim every key: (Text, Int) {
    @past_cycles.row(key) == if key.0 == plan_id { none } else { (old @past_cycles).row(key) }
  }

  claim every key: (Text, Int, Text) {
    @tallies.row(key) == if key.0 == plan_id { none } else { (old @tallies).row(key) }
  }

  claim every key: (Text, Date, Text) {
    @heavy_days.row(key) == if key.0 == plan_id { none } else { (old @heavy_days).row(key) }
  }

  claim every key: (Text, Date, Text) {
    @top_ups.row(key) == if key.0 == plan_id { none } else { (old @top_ups).row(key) }
  }

  claim every key: (Text, Text) {
    @starting_figures.row(key)
      == if key.0 == plan_id { none } else { (old @starting_figures).row(key) }
  }

  @plans.remove(plan_id)
  @cycles.remove(plan_id)
  for id in @invitations.all_with_key(it => it.plan, plan_id).keys() { @invitations.remove(id) }
  _ = @departures.remove_range(:under(plan_id))
  _ = @past_cycles.remove_range(:under(plan_id))
  _ = @tallies.remove_range(:under(plan_id))
  _ = @heavy_days.remove_range(:under(plan_id))
  _ = @top_ups.remove_range(:under(plan_id))
  _ = @starting_figures.remove_range(:under(plan_id))
}

// ## Cycles

// Makes `cycle` the plan's latest, and keeps the one that it follows.
pub fn State.save_cycle(edit self, plan_id: Str, cycle: Cycle) {
  if @cycles.get(plan_id) is some(ended) and ended.number != cycle.number {
    @past_cycles.insert((plan_id, ended.number), ended)
  }

  @cycles.put(plan_id, cycle)
}

// A copy of just the rows that new dates are tried on, with their people's names.
pub fn State.dated_rows_of(self, plan_id: Str) -> State {
  var part = State {}
  if @cycles.get(plan_id) is some(latest) { part.cycles.put(plan_id, latest) }
  for row in @past_cycles.all().under(plan_id) { part.past_cycles.put(row.key(), row.value()) }
  for row in @top_ups.all().under(plan_id) { part.top_ups.put(row.key(), row.value()) }
  for row in @tallies.all().under(plan_id) {
    part.tallies.put(row.key(), row.value())
    if @names.get(row.key().2) is some(name) { part.names.put(row.key().2, name) }
  }

  part
}
