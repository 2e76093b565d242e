// The parts of the pool, and where the account holder records extra data.
import calls
import icons { Icon }
import time { Date }
import widgets/dialog
import ../../share/gigabytes { Carried, Gb, exact }
import ../../src/board { Board }
import ../../src/carried_over
import ../../src/history
import ../../src/top_ups { TopUp }
import ./layout { Field }
import ./words

pub view PoolCard(board: Board) {
  var is_adding = false

  <section class="card stack pool">
    <h2>"The pool is {exact(board.pool)}"</h2>
    <ul class="list" tabindex="-1">
      <li><div>"Allowance"</div><strong>{exact(board.cycle.allowance)}</strong></li>
      if board.cycle.carried_over is some(amount) {
        <li><div>"Carried over"</div><strong>{exact(amount)}</strong></li>
      } else if board.carries_over {
        <li><div>"Carried over"</div><span class="muted">"None is counted yet"</span></li>
      }
      for top_up in board.top_ups {
        <TopUpRow top_up={top_up} may_remove={board.is_holder}/>
      }
    </ul>
    if board.is_holder {
      <button on.click={@is_adding = true}><Icon name={icons.plus}/>"Record a top-up"</button>
      if @is_adding {
        <TopUpDialog board={board} on.close={@is_adding = false}/>
      }
      if board.carries_over { <CarriedOverForm cycle_start={board.cycle.starts}/> }
    }
  </section>
}

view TopUpRow(top_up: TopUp, may_remove: Bool) {
  live decision = calls.deciding_on(top_up)

  <li>
    <div>"Top-up on {words.day(top_up.day)}"</div>
    if may_remove {
      <button
        class="ghost icon small"
        aria-label="Remove the {exact(top_up.amount)} top-up from {words.day(top_up.day)}"
        on.click={await Server.top_ups.remove(@decision.seen)}
      >
        <Icon name={icons.x}/>
      </button>
    }
    <strong>{exact(top_up.amount)}</strong>
  </li>
}

view TopUpDialog(board: Board, on.close) {
  <dialog.Dialog aria-label="Record a top-up" on.close={on.close()}>
    // allow(unchecked-edit): the form only suggests today, and shows nothing that's saved.
    <form
      on.submit={
        await Server.top_ups.record(board.cycle.starts, form)
        on.close()
      }
    >
      <h2>"Record a top-up"</h2>
      <div class="pair">
        <Field
          label="GB bought"
          name="amount"
          inputmode="decimal"
          autocomplete="off"
          required
          autofocus
        />
        <Field label="Bought on" name="day" type="date" value="{board.today}" required/>
      </div>
      <p class="muted">"It counts until the plan renews on {words.day(board.cycle.renews)}."</p>
      <footer>
        <button type="button" on.click={on.close()}>"Cancel"</button>
        <button class="primary">"Record it"</button>
      </footer>
    </form>
  </dialog.Dialog>
}

view CarriedOverForm(cycle_start: Date) {
  <form class="setting" on.submit={if await save_carried_over(cycle_start, form) { form.reset() }}>
    <Field
      label="Carried-over GB, from your carrier"
      name="amount"
      inputmode="decimal"
      autocomplete="off"
      required
    />
    <button>"Save the figure"</button>
  </form>
}

// Returns false if the holder thought better of it.
fn save_carried_over(cycle_start: Date, amount: Carried) -> Bool {
  past = await Server.history.past_cycles()
  if past.first() is some(last) {
    left: Gb = max(last.pool - last.known, 0)
    if amount > left {
      is_sure = await dialog.confirm(
        "Is {exact(amount)} right?",
        detail: "At most {exact(left)} was left of {words.day(last.starts)} – {words.day(last.last_day)}, going by its readings.",
        accept: "Yes, save it",
      )

      if not is_sure { return false }
    }
  }

  await Server.carried_over.enter(cycle_start, amount)
  true
}
