// Why new dates were refused, in the holder's words, and the day on which they could try again.
import calls { CallError }
import time { Date }
import ../share/gigabytes
import ../share/terms { Terms }
import ./access { Viewer }
import ./account
import ./new_dates { Obstacle, Proposal }
import ./state { State }
import ./wall_clock { short }

// `db` has the plan's rows as they were before the proposal was tried.
pub fn explained(obstacle: Obstacle, refused: Proposal, db: State, viewer: Viewer) -> CallError {
  var message: Text = match obstacle {
    :falling_total(user_id) => "Readings would come back from History, and {account.name_of(db, user_id)}'s total would fall."
    :late_reading => "A reading would lie after this cycle's new last day."
    :stray_top_up(stray) => "These dates would leave the {gigabytes.exact(stray.amount)} top-up from {short(stray.day)} in no cycle."
    :repeated_cycle => "That would start a closed cycle over, without its readings."
  }

  if obstacle is :stray_top_up(stray) {
    if viewer.top_ups(db, refused.running.number).has(stray) {
      message += " You can remove that top-up on the board."
    }

    if stray.day < refused.proposed.starts { return calls.invalid(message) }
  }

  // Once the dates that were refused are over, the same terms give others.
  (day, terms) = (refused.proposed.renews, refused.terms)
  if goes_through_on(day, db, viewer, terms) {
    message += " You can make this change from {short(day)}."
    if terms.zone != viewer.plan.terms.zone { message += " That's by the clock in {terms.zone}." }
  }

  calls.invalid(message)
}

// Whether these terms would be accepted all through `day` in their zone, whatever the holder then
// answered. The plan may renew partway through it, by its own zone, so both ends are tried. Dates
// that are accepted for `:day_was_wrong` are accepted for the other answer too.
fn goes_through_on(day: Date, db: State, viewer: Viewer, terms: Terms) -> Bool {
  for at in wall_clock.ends_of(day, terms.zone) {
    proposal = new_dates.propose(db, viewer, terms, at)
    _ = proposal.try_on_copy(db, viewer, :day_was_wrong) catch _ { return false }
  }

  true
}
