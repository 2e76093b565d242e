// Where a person enters the running total from their own phone, or a counter that doesn't reset.
// The subtraction is done here, so the server is never sent a counter.
import calls
import time { Date }
import widgets/dialog
import widgets/toasts
import ../../share/gigabytes { Counter, Gb, Total, in_mb }
import ../../share/starting_figure { StartingFigure }
import ../../src/board { Board }
import ../../src/readings { OwnReading }
import ./counter_setting { CounterSetting }
import ./amounts { Known }
import ./words

type Unit = gb | mb

pub view ReadingCard(board: Board, own: OwnReading?, figure: StartingFigure?) {
  <section class="card stack reading">
    <h2>"Your reading"</h2>
    if figure is some(saved) and saved.is_out_of_date(board.cycle.starts) {
      <p class="alert warning">{saved.why_out_of_date(board.cycle.starts, words.day)}</p>
    } else {
      // What was typed for one cycle mustn't stay in a field for the next, or a counter for a
      // total.
      <ReadingForm
        board={board}
        since={own?.latest.day else board.cycle.starts}
        subtracted={figure?.amount}
        key={(board.cycle.starts, figure is none)}
      />
    }
    if own is some(reading) { <LatestReading own={reading} today={board.today}/> }
    <CounterSetting cycle_start={board.cycle.starts} saved={figure} key={board.cycle.starts}/>
    <details>
      <summary>"Where do I find this?"</summary>
      <p>
        <strong>"iPhone: "</strong>
        "Settings › Cellular › Current Period. Most iPhones don't reset this by themselves. Each time that the plan renews, save what it shows as your starting figure, under “My phone's counter doesn't reset”. Then type the counter just as it's shown. If you'd rather tap Reset Statistics at each renewal, you need no starting figure."
      </p>
      <p>
        <strong>"Android: "</strong>
        "Search Settings for “data usage”, and check that its cycle began on {words.day(board.cycle.starts)}."
      </p>
    </details>
  </section>
}

// `since` is the earliest day that a new reading can be from.
view ReadingForm(board: Board, since: Date, subtracted: Counter?) {
  first_day = words.day(board.cycle.starts)

  <form id="reading" on.submit={if await save(board, subtracted, form) { form.reset() }}>
    <fieldset name="total">
      <label for="total">
        if subtracted is none {
          "Total used since {first_day}"
        } else {
          "What does your counter show?"
        }
      </label>
      <div class="with-unit">
        <input
          id="total"
          name="total"
          inputmode="decimal"
          autocomplete="off"
          aria-describedby={if subtracted is not none { "subtracted" }}
          required
        />
        <select name="unit" aria-label="Unit">
          <option value="gb">"GB"</option>
          <option value="mb">"MB"</option>
        </select>
      </div>
      if subtracted is some(figure) {
        <small id="subtracted" class="muted">
          "Your starting figure of {gigabytes.exact(figure)} will be subtracted."
        </small>
      }
    </fieldset>
    <div>
      <label>
        "As of"
        <select name="day">
          <option value="">"Right now"</option>
          for day in since.through(board.today).reversed() if day != board.today key day {
            <option value="{day}">{words.weekday_and_day(day)}</option>
          }
        </select>
      </label>
    </div>
    <button class="primary">"Save my reading"</button>
  </form>
}

// `total` is what was typed, in the unit that was chosen. Returns false if the person thought
// better of it.
fn save(board: Board, subtracted: Counter?, total: Gb, unit: Unit, day: Date?) -> Bool {
  amount = if subtracted is some(figure) {
    counter_less(figure, total, unit)
  } else {
    in_gb(total, unit) else fail calls.invalid("Enter a total from 0 to 10,000 GB.", field: "total")
  }

  if is_surprising(amount, board) {
    is_sure = await dialog.confirm(
      "Is {gigabytes.exact(amount)} right?",
      detail: "That's far more than expected. After an hour, a reading can't be taken back or lowered.",
      accept: "Yes, save it",
    )

    if not is_sure { return false }
  }

  await Server.readings.enter(board.cycle.starts, amount, day, subtracted: subtracted)
  toasts.show("Your total is now {gigabytes.exact(amount)}.", kind: :success)
  true
}

// Returns none if what was typed can't be a total.
fn in_gb(typed: Gb, unit: Unit) -> Total? {
  claim if typed < 0 { result is none }
  claim if 0 <= typed <= (if unit is :gb { 10_000 } else { 10_000_000 }) { result is not none }

  if typed < 0 { return none }  // Rounding would turn a few MB below zero into 0 GB.
  Total.of(if unit is :gb { typed } else { typed.div(1000, :half_up) })
}

fn counter_less(figure: Counter, typed: Gb, unit: Unit) -> Total {
  claim never panics
  claim succeeds == (in_gb(typed, unit) is some(shown) and shown >= figure)
  claim if succeeds { in_gb(typed, unit)?.units == result.units + figure.units }
  claim if unit is :gb { succeeds == (figure <= typed <= 10_000) }
  claim if succeeds and unit is :gb { result.units == typed.units - figure.units }

  counter = in_gb(typed, unit)
  if counter is some(shown) and shown >= figure { return shown - figure }
  fail calls.invalid(
    if counter is none and typed > 0 {
      "Enter a counter of up to 10,000 GB."
    } else {
      "Your counter can't be below your starting figure of {gigabytes.exact(figure)}. If that figure is wrong, change it below."
    },
    field: "total",
  )
}

// This catches a lost decimal point, or MB that are entered as GB.
fn is_surprising(total: Gb, board: Board) -> Bool {
  me = board.people.first_where(person => person.is_me) else return false
  rise = in_mb(total) - in_mb(me.reading?.total else 0)
  rise > 3 * me.unseen.likely + in_mb(board.cycle.allowance) / 10
}

view LatestReading(own: OwnReading, today: Date) {
  live decision = calls.deciding_on(own.latest)

  <div class="latest" tabindex="-1">
    <p>
      "A new one replaces your "
      <Known amount={own.latest.total}/>
      " from {words.ago(own.latest.day, today)}."
    </p>
    if own.may_take_back {
      <button class="link" on.click={await Server.readings.take_back(@decision.seen)}>
        "Typo? Take it back"
      </button>
    }
  </div>
}
