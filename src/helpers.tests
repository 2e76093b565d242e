// What the scenes of more than one file use. A helper that only one file needs stays there, and
// signing in is in account.tests.
import calls { Edit }
import email { Email }
import test_tabs { BrowserTab, css, wait }
import server/scenarios { TestClient }
import ../share/cycle { date }
import ../share/gigabytes { Bought, Carried, Counter, Flagged, Total }
import ../share/terms { Terms }
import ./account { joined }
import ./board { Board, Person }
import ./carried_over
import ./family
import ./forecast { Range }
import ./heavy_days { Flag, Note }
import ./history
import ./invitations
import ./new_dates { Outcome }
import ./plans
import ./readings { Latest }
import ./starting_figures
import ./top_ups

// ## Terms

// A scene starts on March 1, so this plan has 1 GB for each day of its first cycle.
pub const family_terms = Terms { name: "The Parks", allowance: 31, renewal_day: 1, zone: "UTC" }

pub const forty = Terms { ..family_terms, allowance: 40 }

pub const on_the_second = Terms { ..forty, renewal_day: 2 }

// ## People

pub fn with_plan(name: Str, terms: Terms = family_terms) -> TestClient {
  client = joined(name)
  client.send(Server.plans.start(terms))
  client
}

// Returns someone whom `inviter` has invited, and who has accepted.
pub fn relative(inviter: TestClient, name: Str) -> TestClient {
  inviter.send(Server.invitations.invite(name, address(name)))
  client = joined(name)
  client.send(Server.invitations.accept(first_offer(client)))
  client
}

pub fn ann_and_bo(terms: Terms = family_terms) -> (TestClient, TestClient) {
  ann = with_plan("ann", terms)
  bo = relative(ann, "bo")
  (ann, bo)
}

pub fn address(name: Str) -> Email {
  Email.read("{name}@example.com") else panic("not an address")
}

pub fn first_offer(client: TestClient) -> Text { copy client.send(Server.invitations.mine())[0].id }

pub fn withdraw_all(holder: TestClient) {
  for it in holder.send(Server.family.everyone()).invited {
    holder.send(Server.invitations.withdraw(it.id))
  }
}

pub fn own_id(client: TestClient) -> Text {
  members = client.send(Server.family.everyone()).members
  copy (members.first_where(it => it.is_me) else panic("not listed")).id
}

pub fn own_plan(client: TestClient) -> Text { copy client.send(Server.plans.overview()).id }

// ## Families to start from

// Returns Ann and Bo at noon on March 1, which is 12.5 days into a cycle of 28. An even share of
// their 28 GB is 500 MB a day.
// - Ann read 8 GB after 10.5 days. Her pace is (8000 + 3 × 500) / 13.5 = 703 MB, give or take 25%.
// - Bo read 1.5 GB after 4.5 days. His is (1500 + 3 × 500) / 7.5 = 400 MB, give or take 33%.
pub fn mid_cycle() -> (TestClient, TestClient) {
  (ann, bo) = ann_and_bo(Terms { ..family_terms, allowance: 28, renewal_day: 17 })
  report(ann, 2, day: "2027-02-19")
  report(ann, 8, day: "2027-02-27")
  report(bo, 1.5, day: "2027-02-21")
  wait(3h)
  (ann, bo)
}

// Returns Ann and Bo at 09:00 on March 18, with 21 of their 40 GB known to be used.
pub fn running_short() -> (TestClient, TestClient) {
  (ann, bo) = ann_and_bo(forty)
  wait(24h * 9)
  report(ann, 7)
  report(bo, 8)
  wait(24h * 8)
  report(ann, 13)
  (ann, bo)
}

// What the board says of that family's use, whatever their pool is.
pub fn expect_running_short(board: Board) {
  expect board.known == 21 and board.most_needed?.name == "bo"
  expect board.most_needed?.unseen.likely == 6416
  expect board.outlook.at_renewal == Range { low: 41_898, likely: 48_330, high: 54_762 }
}

// ## Requests

// Enters a reading in the cycle that's running, as taken now or on `day`.
pub fn report(client: TestClient, total: Total, day: Str? = none) {
  starts = client.send(Server.plans.overview()).cycle.starts
  client.send(Server.readings.enter(starts, total, day.map(text => date(text))))
}

// Saves the starting figure for the cycle that's running.
pub fn start_from(client: TestClient, amount: Counter) {
  client.send(Server.starting_figures.save(board_of(client).cycle.starts, amount))
}

pub fn flag_day(client: TestClient, day: Str, extra: Flagged, note: Note = "") {
  client.send(Server.heavy_days.add(Flag { day: date(day), extra, note }))
}

// Records a top-up in the cycle that's running, as bought today or on `day`.
pub fn top_up(client: TestClient, amount: Bought, day: Str? = none) {
  board = board_of(client)
  bought = day.map(text => date(text)) else board.today
  client.send(Server.top_ups.record(board.cycle.starts, amount, bought))
}

// Turns the setting on, and enters the amount for the cycle that's running.
pub fn carry_over(holder: TestClient, amount: Carried) {
  holder.send(Server.carried_over.turn(true))
  holder.send(Server.carried_over.enter(board_of(holder).cycle.starts, amount))
}

// The holder agrees to whatever they're asked. Given a choice, they say that the day was wrong,
// unless `has_renewed`.
pub fn change_terms(holder: TestClient, terms: Terms, has_renewed: Bool = false) {
  change = Edit.of(terms_of(holder), terms)
  agreed: Outcome? = match holder.send(Server.plans.choices_for(terms)) {
    [] => none
    [only] => only
    [:keeps_readings, :closes_cycle] => if has_renewed { :closes_cycle } else { :keeps_readings }
    else => panic("the page can't offer those choices")
  }

  _ = holder.send(Server.plans.set_terms(change, agreed: agreed))
}

// ## Reading back

pub fn terms_of(client: TestClient) -> Terms { copy client.send(Server.plans.overview()).terms }

pub fn board_of(client: TestClient) -> Board {
  client.send(Server.board.current()) else panic("they're on no plan")
}

pub fn listed(client: TestClient, name: Str) -> Person? {
  copy try board_of(client).people.first_where(it => it.name == name)
}

pub fn forecast_for(client: TestClient) -> Int { board_of(client).outlook.at_renewal.likely }

pub fn latest(client: TestClient) -> Latest {
  (client.send(Server.readings.mine()) else panic("there's no reading")).latest
}

pub fn running_pool(client: TestClient) -> Text {
  board = board_of(client)
  "{board.cycle.starts} to {board.cycle.last_day()}: {board.known} of {board.pool}"
}

pub fn past_readings(client: TestClient) -> List<Text> {
  client.send(Server.history.past_cycles()).map(past => {
    "{past.starts} to {past.last_day}: {past.readings.map(it => "{it.name} {it.total}").join(", ")}"
  })
}

pub fn past_pools(client: TestClient) -> List<Text> {
  client.send(Server.history.past_cycles())
    .map(past => "{past.starts} to {past.last_day}: {past.known} of {past.pool}")
}

// Compares Known, the chart and each person's use, whatever order the people are listed in.
pub fn expect_same_use(board: Board, other: Board) {
  expect board.known == other.known and board.course == other.course
  expect board.people.sorted_by(it => it.name[..]).map(it => (it.reading, it.unseen, it.pace))
    == other.people.sorted_by(it => it.name[..]).map(it => (it.reading, it.unseen, it.pace))
}

// ## Through the page

pub fn save_by_form(tab: BrowserTab, total: Str) {
  tab.type(css("#total"), total)
  tab.click("Save my reading")
}

pub fn save_renewal_day(holder: TestClient, day: Str) -> BrowserTab {
  tab = holder.open_tab("/plan")
  tab.type("Renews on day", day)
  tab.click("Save")
  tab
}

pub fn parts_shown(tab: BrowserTab) -> List<Text> {
  tab.texts(css(".pool li > div, .pool li > :last-child")).chunks(2).map(row => row.join(": "))
}
