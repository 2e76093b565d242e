import test_tabs { wait }
import server/scenarios
import ../share/cycle { date }
import ./carried_over
import ./helpers { on_the_second, with_plan }
import ./main { play }
import ./readings
import ./starting_figures
import ./top_ups

test "whatever was typed before a renewal is refused, each with its own advice"
    with scenarios, test_tabs {
  play(() => {
    ann = with_plan("ann", on_the_second)
    wait(15h)
    (shown, why) = (date("2027-02-02"), "A new cycle has begun since this was typed.")
    expect ann.send(Server.readings.enter(shown, 1, none)) fails e
      and e.message == "{why} Check your phone again."
    expect ann.send(Server.starting_figures.save(shown, 1)) fails e
      and e.message == "{why} Check the figure again."
    expect ann.send(Server.top_ups.record(shown, 1, shown)) fails e
      and e.message == "{why} A top-up ends with its cycle."
    expect ann.send(Server.carried_over.enter(shown, 1)) fails e
      and e.message == "{why} Check the figure again."
  })
}
