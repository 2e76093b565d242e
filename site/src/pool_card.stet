// The parts of the pool, and where the account holder records extra data.
import calls
import icons { Icon }
import widgets/dialog
import ../../share/gigabytes { exact }
import ../../src/board { Board }
import ../../src/top_ups { TopUp }
import ./layout { Field }
import ./words

pub view PoolCard(board: Board) {
  var is_adding = false

  <section class="card stack pool">
    <h2>"The pool is {exact(board.pool)}"</h2>
    <ul class="list" tabindex="-1">
      <li><div>"Allowance"</div><strong>{exact(board.cycle.allowance)}</strong></li>
      for top_up in board.top_ups {
        <TopUpRow top_up={top_up} may_remove={board.is_holder}/>
      }
    </ul>
    if board.is_holder {
      <button on.click={@is_adding = true}><Icon name={icons.plus}/>"Record a top-up"</button>
      if @is_adding {
        <TopUpDialog board={board} on.close={@is_adding = false}/>
      }
    }
  </section>
}

view TopUpRow(top_up: TopUp, may_remove: Bool) {
  live decision = calls.deciding_on(top_up)

  <li>
    <div>"Top-up on {words.day(top_up.day)}"</div>
    if may_remove {
      <button
        class="ghost icon small"
        aria-label="Remove the {exact(top_up.amount)} top-up from {words.day(top_up.day)}"
        on.click={await Server.top_ups.remove(@decision.seen)}
      >
        <Icon name={icons.x}/>
      </button>
    }
    <strong>{exact(top_up.amount)}</strong>
  </li>
}

view TopUpDialog(board: Board, on.close) {
  <dialog.Dialog aria-label="Record a top-up" on.close={on.close()}>
    // allow(unchecked-edit): the form only suggests today, and shows nothing that's saved.
    <form
      on.submit={
        await Server.top_ups.record(board.cycle.starts, form)
        on.close()
      }
    >
      <h2>"Record a top-up"</h2>
      <div class="pair">
        <Field
          label="GB bought"
          name="amount"
          inputmode="decimal"
          autocomplete="off"
          required
          autofocus
        />
        <Field label="Bought on" name="day" type="date" value="{board.today}" required/>
      </div>
      <p class="muted">"It counts until the plan renews on {words.day(board.cycle.renews)}."</p>
      <footer>
        <button type="button" on.click={on.close()}>"Cancel"</button>
        <button class="primary">"Record it"</button>
      </footer>
    </form>
  </dialog.Dialog>
}
