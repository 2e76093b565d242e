// What the server saves, and the rules that it follows. Rows are held in memory, and each change is
// synced to a log on disk before the reply is sent.
import time { Date }
import server/members
import server/private_rows { Private, Reader }
import server/saved_state
import server/store
import ../share/cycle { Cycle }
import ../share/gigabytes { Extra }
import ../share/terms { Terms }
import ./roles { Role }
import ./tally { Tally }
import ./wall_clock { wall_time }

// A form shows the message that follows each `where`.
pub type UserName = Text
  where not it.is_blank() and it.char_count() <= 100, "Enter a name of up to 100 characters."

pub data Plan { holder_id: Text, terms: Terms }

pub data Membership { plan_id: Text }
pub data MembershipIndexes { plan: store.Index<Text> }

pub MembershipIndexes is store.Indexes<Text, Membership> {
  fn add_keys(edit self, _user_id: Text, membership: Membership) { @plan.add(membership.plan_id) }
}

// `name` is what the family sees until the invitation is accepted. `email` is in lower case.
pub data Invitation { plan_id: Text, name: UserName, email: Text }
pub data InvitationIndexes { plan: store.Index<Text>, email: store.Index<Text> }

pub InvitationIndexes is store.Indexes<Text, Invitation> {
  fn add_keys(edit self, _id: Text, invitation: Invitation) {
    @plan.add(invitation.plan_id)
    @email.add(invitation.email)
  }
}

pub type Note = Text where it.char_count() <= 80, "Keep the note to 80 characters."

// `from_hour` is 0 unless it was flagged on the day itself.
pub data HeavyDay { extra: Extra, note: Note, from_hour: time.Hour }

pub type State {
  // By user id. Show these to others, and not email addresses.
  pub names: store.Table<Text, UserName> = store.Table(),
  pub plans: store.Table<Text, Plan> = store.Table(),  // by id

  // By user id, so nobody can be on two plans.
  pub memberships: store.Table<Text, Membership, store.InMemory, MembershipIndexes> = store.Table(),
  pub invitations: store.Table<Text, Invitation, store.InMemory, InvitationIndexes> = store.Table(),

  // Each plan's latest cycle, by plan id. Nothing runs at a renewal, so this may have ended.
  pub cycles: store.Table<Text, Cycle> = store.Table(),
  pub past_cycles: store.Table<(Text, Int), Cycle> = store.Table(),  // by plan id and number

  // By plan id, cycle number and user id. Each row's owner is its plan.
  pub tallies: store.Table<(Text, Int, Text), Private<Tally>> = store.Table(),

  // By plan id, day and user id. Each row's owner is its plan.
  pub heavy_days: store.Table<(Text, Date, Text), Private<HeavyDay>> = store.Table(),
}

pub State is store.Tables

pub const database = saved_state.Database<State>.new()

// Users sign in with an email address that they've shown is theirs. Their session is in a cookie.
pub const store_options: saved_state.Options = saved_state.Options {
  members: members.Options {
    token_transport: :cookie,
    names: :confirmed_emails,
    // So that an admin who leaves can be removed by another. Any admin can then demote or disable
    // the rest, so say that in your README.
    top_role: Role.admin.rank(),
  },
}

pub State is saved_state.Stored {
  keeps_members = true
  keeps_jobs = true
  staff_role = Role.staff.rank()  // The lowest rank for an export that takes `Staff`.

  // This runs after every change, whichever mutation, job or sign-up made it. If a rule is broken,
  // nothing is saved. state.tests breaks each one on purpose.
  fn rules(before: State, after: State, edit tx: saved_state.Tx) {
    // A new table won't compile until it's listed here. Give it a rule, or write `name: _`.
    State { names, plans, memberships, invitations, cycles, past_cycles, tallies, heavy_days } =
      after

    only_own_name = names.all_changes(before.names, (member_id, _, _) => member_id == tx.user_id)
    tx.guard_rule(
      "only staff can set someone else's name",
      only_own_name or tx.role >= Role.staff.rank(),
    )

    only_holder = plans.all_old_rows(before.plans, plan => plan.holder_id == tx.user_id)
    tx.guard_rule("only the account holder changes a plan", only_holder)

    only_holder_invites = invitations.all_changes(before.invitations, (_, _, invitation) => {
      sent = invitation else return true
      before.is_held_by(sent.plan_id, tx.user_id)
    })

    tx.guard_rule("only the account holder invites someone", only_holder_invites)

    only_by_invitation = memberships.all_changes(before.memberships, (user_id, _, membership) => {
      joined = membership else return true
      user_id == tx.user_id
        and (not before.plans.has(joined.plan_id)
          or before.has_invited(joined.plan_id, address_of(tx.members, user_id)))
    })

    tx.guard_rule("nobody gets onto a plan unless they start it or accept", only_by_invitation)

    only_own_leaving = memberships.all_changes(before.memberships, (user_id, membership, _) => {
      left = membership else return true
      user_id == tx.user_id or before.is_held_by(left.plan_id, tx.user_id)
    })

    tx.guard_rule("only they or the account holder take someone off a plan", only_own_leaving)

    holder_is_on_plan = plans.all_changes(before.plans, (plan_id, _, plan) => {
      open = plan else return true
      after.is_on_plan(open.holder_id, plan_id)
    })
      and memberships.all_changes(before.memberships, (user_id, membership, _) => {
        left = membership else return true
        not after.is_held_by(left.plan_id, user_id)
      })

    tx.guard_rule("the account holder is always on the plan", holder_is_on_plan)

    only_renewals = cycles.all_changes(before.cycles, (plan_id, old_cycle, new_cycle) => {
      plan = before.plans.get(plan_id) else return true
      today = wall_time(tx.now, plan.terms.zone).day
      plan.holder_id == tx.user_id
        or (old_cycle is some(ended) and new_cycle == ended.as_of(today, plan.terms))
    })

    tx.guard_rule("only the account holder changes a cycle's dates or allowance", only_renewals)

    past_is_fixed = past_cycles.all_changes(before.past_cycles, ((plan_id, _), old_cycle, _) => {
      old_cycle is none or not plans.has(plan_id)
    })

    tx.guard_rule("a past cycle never changes while its plan is open", past_is_fixed)

    only_own_readings = tallies.all_changes(before.tallies, ((plan_id, _, user_id), _, stored) => {
      if stored is none and not plans.has(plan_id) { return true }
      user_id == tx.user_id and before.is_on_plan(user_id, plan_id) and stored?.owner == plan_id
    })

    tx.guard_rule("people only enter their own readings", only_own_readings)

    in_own_cycle = tallies.all_changes(before.tallies, ((plan_id, number, _), _, stored) => {
      cycle = cycles.get(plan_id) else return stored is none
      number == cycle.number and tally_in(stored, private_rows.read_as(plan_id)).is_within(cycle)
    })

    tx.guard_rule("a reading is only saved in the cycle that it was taken in", in_own_cycle)

    dates_hold_readings = cycles.all_changes(before.cycles, (plan_id, _, new_cycle) => {
      cycle = new_cycle else return true
      rows = tallies.all().under((plan_id, cycle.number)).values()
      rows.all(row => tally_in(row, private_rows.read_as(plan_id)).is_within(cycle))
    })

    tx.guard_rule("new dates never carry a reading into another cycle", dates_hold_readings)

    settled_stay = tallies.all_changes(before.tallies, ((plan_id, _, _), old_row, new_row) => {
      reader = private_rows.read_as(plan_id)
      not plans.has(plan_id)
        or tally_in(old_row, reader).is_kept_by(tally_in(new_row, reader), tx.now)
    })

    tx.guard_rule("a reading that's an hour old is never changed or removed", settled_stay)

    only_own_flags = heavy_days.all_changes(
      before.heavy_days,
      ((plan_id, _, user_id), _, stored) => {
        if stored is none and not plans.has(plan_id) { return true }
        user_id == tx.user_id and before.is_on_plan(user_id, plan_id)
      },
    )

    tx.guard_rule("people only flag their own heavy days", only_own_flags)
  }
}

pub fn State.is_on_plan(self, user_id: Str, plan_id: Str) -> Bool {
  @memberships.get(user_id) is some(membership) and membership.plan_id == plan_id
}

pub fn State.is_held_by(self, plan_id: Str, user_id: Str) -> Bool {
  @plans.get(plan_id) is some(plan) and plan.holder_id == user_id
}

fn State.has_invited(self, plan_id: Str, address: Str) -> Bool {
  @invitations.all_with_key(it => it.email, address).values().any(sent => sent.plan_id == plan_id)
}

// A person's confirmed email address, as invitations have it. Their account keeps any capitals.
pub fn address_of(accounts: members.Members, user_id: Str) -> Text {
  (accounts.get(user_id)?.name else "").lower_ascii()
}

// Someone who has no row has no readings.
pub fn tally_in(stored: Private<Tally>?, reader: Reader) -> Tally {
  row = stored else return Tally {}
  row.read(reader) else Tally {}
}

// Makes `cycle` the plan's latest, and keeps the one that it follows.
pub fn State.save_cycle(edit self, plan_id: Str, cycle: Cycle) {
  if @cycles.get(plan_id) is some(ended) and ended.number != cycle.number {
    @past_cycles.insert((plan_id, ended.number), ended)
  }

  @cycles.put(plan_id, cycle)
}

pub fn State.delete_plan(edit self, plan_id: Str) {
  @plans.remove(plan_id)
  @cycles.remove(plan_id)
  for id in @invitations.all_with_key(it => it.plan, plan_id).keys() { @invitations.remove(id) }
  for key in @past_cycles.all().under(plan_id).keys() { @past_cycles.remove(key) }
  for key in @tallies.all().under(plan_id).keys() { @tallies.remove(key) }
  for key in @heavy_days.all().under(plan_id).keys() { @heavy_days.remove(key) }
}
