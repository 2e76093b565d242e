import test_tabs { wait }
import server/scenarios { TestClient }
import ../share/cycle { date }
import ../share/terms { Terms }
import ./account { joined }
import ./board { board_of }
import ./family { own_id }
import ./invitations { address, first_offer, relative }
import ./main { play }
import ./plans { own_plan, with_plan }
import ./top_ups { forty }

// Saves the figure for the cycle that's running.
pub fn start_from(client: TestClient, amount: Counter) {
  client.send(Server.starting_figures.save(board_of(client).cycle.starts, amount))
}

fn figure_of(client: TestClient) -> StartingFigure? { client.send(Server.starting_figures.mine()) }

fn for_march(amount: Counter) -> StartingFigure {
  StartingFigure { amount, day: date("2027-03-01") }
}

fn ann_and_bo(terms: Terms = forty) -> (TestClient, TestClient) {
  ann = with_plan("ann", terms)
  bo = relative(ann, "bo")
  (ann, bo)
}

test "a starting figure is saved, changed and cleared by its owner alone" with scenarios {
  play(() => {
    (ann, bo) = ann_and_bo()
    before = board_of(ann)
    start_from(bo, 614)
    start_from(bo, 61.4)
    expect figure_of(bo) == for_march(61.4) and figure_of(ann) is none and board_of(ann) == before

    clear = Server.starting_figures.clear(Seen.of(for_march(61.4)))
    start_from(ann, 61.4)
    ann.send(clear)
    expect figure_of(bo) == for_march(61.4) and figure_of(ann) is none

    expect bo.send(Server.starting_figures.clear(Seen.of(for_march(614)))) fails e
      and e.message.contains("changed since")
    bo.send(clear)
    expect figure_of(bo) is none
    expect joined("cy").send(Server.starting_figures.save(date("2027-03-01"), 1)) fails e
      and e.message == "You aren't on a plan."
  })
}

test "a figure that was typed before a renewal is refused after it" with scenarios, test_tabs {
  play(() => {
    ann = with_plan("ann", Terms { ..forty, renewal_day: 2 })
    wait(15h)
    expect ann.send(Server.starting_figures.save(date("2027-02-02"), 5)) fails e
      and e.message.starts_with("A new cycle has begun")
    expect figure_of(ann) is none
  })
}

test "a figure waits for someone who is removed, and doesn't follow them to another plan"
    with scenarios {
  play(() => {
    (ann, bo) = ann_and_bo()
    start_from(bo, 61.4)
    ann.send(Server.family.remove(own_id(bo)))
    expect figure_of(bo) is none

    bo.send(Server.plans.start(forty))
    expect figure_of(bo) is none
    start_from(bo, 70)
    bo.send(Server.family.close(own_plan(bo)))

    ann.send(Server.invitations.invite("Bo", address("bo")))
    bo.send(Server.invitations.accept(first_offer(bo)))
    expect figure_of(bo) == for_march(61.4)
  })
}
