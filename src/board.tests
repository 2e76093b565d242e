import test_tabs { wait }
import server/scenarios { TestClient }
import ../share/cycle { date }
import ../share/terms { Terms }
import ./family { own_id }
import ./invitations { address, relative }
import ./main { play }
import ./plans { family_terms, with_plan }
import ./readings { report }

pub fn board_of(client: TestClient) -> Board {
  client.send(Server.board.current()) else panic("they're on no plan")
}

// Returns Ann and Bo at noon on March 1, which is 12.5 days into a cycle of 28. An even share of
// their 28 GB is 500 MB a day.
// - Ann read 8 GB after 10.5 days. Her pace is (8000 + 3 × 500) / 13.5 = 703 MB, give or take 25%.
// - Bo read 1.5 GB after 4.5 days. His is (1500 + 3 × 500) / 7.5 = 400 MB, give or take 33%.
pub fn mid_cycle() -> (TestClient, TestClient) {
  ann = with_plan("ann", Terms { ..family_terms, allowance: 28, renewal_day: 17 })
  bo = relative(ann, "bo")
  report(ann, 2, day: "2027-02-19")
  report(ann, 8, day: "2027-02-27")
  report(bo, 1.5, day: "2027-02-21")
  wait(3h)
  (ann, bo)
}

test "the board combines readings from different days" with scenarios, test_tabs {
  play(() => {
    board = board_of(mid_cycle().0)
    expect board.known == 9.5 and board.most_needed?.name == "bo"
    expect board.people.map(it => it.unseen)
      == [Estimate { likely: 3200, doubt: 1056 }, Estimate { likely: 1406, doubt: 351 }]
    expect board.outlook == Outlook {
      verdict: :runs_out,
      unseen: Estimate { likely: 4606, doubt: 1407 },
      at_renewal: Range { low: 25_025, likely: 31_202, high: 37_379 },
      run_out: RunOut { earliest: date("2027-03-10"), likely: date("2027-03-14"), latest: none },
      pace: 1103,
      daily_budget: 896,
    }
  })
}

test "someone who is invited counts before they join" with scenarios, test_tabs {
  play(() => {
    (ann, _) = mid_cycle()
    ann.send(Server.invitations.invite("Gran", address("gran")))
    board = board_of(ann)
    expect board.known == 9.5 and board.most_needed?.name == "Gran"
    expect board.people[0].unseen.likely == 4162  // 333 MB a day
  })
}

test "someone who has left is counted for what they read, and no more" with scenarios, test_tabs {
  play(() => {
    (ann, bo) = mid_cycle()
    ann.send(Server.family.remove(own_id(bo)))
    board = board_of(ann)
    expect board.known == 9.5 and board.most_needed?.name == "ann"
    expect board.people[1].standing is :left and board.people[1].unseen == Estimate {}
    expect bo.send(Server.board.current()) is none
  })
}

test "a new cycle has no readings, and starts from each person's last pace"
    with scenarios, test_tabs {
  play(() => {
    ann = with_plan("ann", Terms { ..family_terms, allowance: 31, renewal_day: 2 })
    report(ann, 9, day: "2027-02-28")
    wait(15h)
    board = board_of(ann)
    expect board.known == 0 and board.people[0].reading is none
    expect board.outlook.verdict is :no_readings
    expect board.outlook.pace == 406  // (9000 + 3 × 1000) / 29.5
    report(ann, 0)
    expect board_of(ann).outlook.pace == 406
  })
}
