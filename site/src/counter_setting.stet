// Where someone whose phone's counter doesn't reset saves what it showed when the cycle began.
import calls
import time { Date }
import widgets/toasts
import ../../share/gigabytes { Counter, exact }
import ../../share/starting_figure { StartingFigure }
import ../../src/starting_figures
import ./layout { Field }
import ./words

pub view CounterSetting(cycle_start: Date, saved: StartingFigure?) {
  <details class="counter" open={saved is some(figure) and figure.is_out_of_date(cycle_start)}>
    <summary>"My phone's counter doesn't reset"</summary>
    <div class="stack" tabindex="-1">
      <p class="muted">
        "Save what your counter showed when this cycle began, and it's subtracted from what you type. Only you can see it. Changing it doesn't alter your earlier readings."
      </p>
      if saved is some(figure) { <OwnStartingFigure figure={figure}/> }
      <form
        id="starting-figure"
        on.submit={
          await save(cycle_start, form)
          form.reset()
        }
      >
        <Field
          label="Starting figure on {words.day(cycle_start)}, in GB"
          name="amount"
          inputmode="decimal"
          autocomplete="off"
          required
        />
        <button>"Save my starting figure"</button>
      </form>
    </div>
  </details>
}

fn save(cycle_start: Date, amount: Counter) {
  await Server.starting_figures.save(cycle_start, amount)
  toasts.show("Your starting figure is now {exact(amount)}.", kind: :success)
}

view OwnStartingFigure(figure: StartingFigure) {
  live decision = calls.deciding_on(figure)

  <div>
    <p>"Yours is " <strong>{exact(figure.amount)}</strong> ", for {words.day(figure.day)}."</p>
    <button class="link" on.click={await Server.starting_figures.clear(@decision.seen)}>
      "Clear my starting figure"
    </button>
  </div>
}
