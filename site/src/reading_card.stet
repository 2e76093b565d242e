// Where a person enters the running total from their own phone.
import calls
import time { Date }
import widgets/dialog
import widgets/toasts
import ../../share/gigabytes { Gb, Total, in_mb }
import ../../src/board { Board }
import ../../src/readings { OwnReading }
import ./figures { Known }
import ./words

type Unit = gb | mb

pub view ReadingCard(board: Board, own: OwnReading?) {
  <section class="card stack reading">
    <h2>"Your reading"</h2>
    // A total that was typed for one cycle mustn't stay in the field for the next.
    <ReadingForm
      board={board}
      since={own?.latest.day else board.cycle.starts}
      key={board.cycle.starts}
    />
    if own is some(reading) { <LatestReading own={reading} today={board.today}/> }
    <details>
      <summary>"Where do I find this?"</summary>
      <p>
        <strong>"iPhone: "</strong>
        "Settings › Cellular › Current Period. Most iPhones don't reset this by themselves, so tap Reset Statistics each time that the plan renews."
      </p>
      <p>
        <strong>"Android: "</strong>
        "Search Settings for “data usage”, and check that its cycle began on {words.day(board.cycle.starts)}."
      </p>
    </details>
  </section>
}

// `since` is the earliest day that a new reading can be from.
view ReadingForm(board: Board, since: Date) {
  <form id="reading" on.submit={if await save(board, form) { form.reset() }}>
    <fieldset name="total">
      <label for="total">"Total used since {words.day(board.cycle.starts)}"</label>
      <div class="with-unit">
        <input id="total" name="total" inputmode="decimal" autocomplete="off" required/>
        <select name="unit" aria-label="Unit">
          <option value="gb">"GB"</option>
          <option value="mb">"MB"</option>
        </select>
      </div>
    </fieldset>
    <div>
      <label>
        "As of"
        <select name="day">
          <option value="">"Right now"</option>
          for day in since.through(board.today).reversed() if day != board.today key day {
            <option value="{day}">{words.weekday_and_day(day)}</option>
          }
        </select>
      </label>
    </div>
    <button class="primary">"Save my reading"</button>
  </form>
}

// `total` is in the unit that was chosen. Returns false if the person thought better of it.
fn save(board: Board, total: Gb, unit: Unit, day: Date?) -> Bool {
  amount =
    in_gb(total, unit) else fail calls.invalid("Enter a total from 0 to 10,000 GB.", field: "total")

  if is_surprising(amount, board) {
    is_sure = await dialog.confirm(
      "Is {gigabytes.exact(amount)} right?",
      detail: "That's far more than expected. After an hour, a reading can't be taken back or lowered.",
      accept: "Yes, save it",
    )

    if not is_sure { return false }
  }

  await Server.readings.enter(board.cycle.starts, amount, day)
  toasts.show("Your total is now {gigabytes.exact(amount)}.", kind: :success)
  true
}

// Returns none if what was typed can't be a total.
fn in_gb(typed: Gb, unit: Unit) -> Total? {
  claim if typed < 0 { result is none }
  claim if 0 <= typed <= (if unit is :gb { 10_000 } else { 10_000_000 }) { result is not none }

  if typed < 0 { return none }  // Rounding would turn a few MB below zero into 0 GB.
  Total.of(if unit is :gb { typed } else { typed.div(1000, :half_up) })
}

// This catches a lost decimal point, or MB that are entered as GB.
fn is_surprising(total: Gb, board: Board) -> Bool {
  me = board.people.first_where(person => person.is_me) else return false
  rise = in_mb(total) - in_mb(me.reading?.total else 0)
  rise > 3 * me.unseen.likely + in_mb(board.cycle.allowance) / 10
}

view LatestReading(own: OwnReading, today: Date) {
  live decision = calls.deciding_on(own.latest)

  <div class="latest" tabindex="-1">
    <p>
      "A new one replaces your "
      <Known amount={own.latest.total}/>
      " from {words.ago(own.latest.day, today)}."
    </p>
    if own.may_take_back {
      <button class="link" on.click={await Server.readings.take_back(@decision.seen)}>
        "Typo? Take it back"
      </button>
    }
  </div>
}
