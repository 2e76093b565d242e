// The first screen: the family's board, or for someone who is on no plan, the way onto one.
import time
import ../../share/gigabytes
import ../../src/board { Board }
import ../../src/heavy_days
import ../../src/invitations
import ../../src/readings
import ../../src/starting_figures
import ./chart_card { ChartCard }
import ./heavy_days_card { HeavyDaysCard }
import ./layout { Shell }
import ./people_cards { MostNeeded, PeopleCard }
import ./pool_card { PoolCard }
import ./reading_card { ReadingCard }
import ./start { OfferCard, Start }
import ./verdict_card { VerdictCard }
import ./words

view BoardScreen() at "/" in Shell {
  live board = await Server.board.current()
  live own_reading = await Server.readings.mine()
  live figure = await Server.starting_figures.mine()
  live flags = await Server.heavy_days.upcoming()
  live offers = await Server.invitations.mine()

  if @board is some(board) {
    for offer in @offers { <OfferCard offer={offer}/> }
    <Heading board={board}/>
    <div class="board">
      <VerdictCard board={board}/>
      <ReadingCard board={board} own={@own_reading} figure={@figure}/>
      <MostNeeded board={board}/>
      <ChartCard board={board} flags={@flags}/>
      // What was typed for one cycle mustn't stay in a field for the next.
      <PoolCard board={board} key={board.cycle.starts}/>
      <PeopleCard board={board}/>
      <HeavyDaysCard board={board} flags={@flags}/>
    </div>
  } else {
    <Start offers={@offers}/>
  }
}

view Heading(board: Board) {
  days_left = time.days_between(board.today, board.cycle.renews)
  renewal = if days_left == 1 { "tomorrow" } else { "in {days_left} days" }

  <header>
    <hgroup>
      <h1>{board.plan_name}</h1>
      <p>"{gigabytes.exact(board.pool)} for {words.dates(board.cycle)} · renews {renewal}"</p>
    </hgroup>
    if board.should_invite { <a class="button" href="/plan">"Invite your family"</a> }
  </header>
}
