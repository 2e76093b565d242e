// The heavy days that are coming, and the form for flagging one.
import calls
import icons { Icon }
import locale
import time { Date }
import widgets/dialog
import ../../share/gigabytes { in_mb }
import ../../src/board { Board }
import ../../src/heavy_days { ListedFlag }
import ./amounts { Estimated }
import ./layout { Field }
import ./words

pub view HeavyDaysCard(board: Board, flags: [ListedFlag]) {
  var is_adding = false

  <section class="card stack heavy-days">
    <h2>"Heavy days ahead"</h2>
    if flags.is_empty() {
      <p class="muted">
        "A long trip or a big download coming up? Flag the day, and the forecast will allow for it."
      </p>
    }
    <ul class="list" tabindex="-1">
      for listed in flags {
        <FlagRow listed={listed} is_next_cycle={not board.cycle.has(listed.flag.day)}/>
      }
    </ul>
    <button on.click={@is_adding = true}><Icon name={icons.flag}/>"Flag a heavy day"</button>
    if @is_adding {
      <FlagDialog today={board.today} on.close={@is_adding = false}/>
    }
  </section>
}

view FlagRow(listed: ListedFlag, is_next_cycle: Bool) {
  live flag = listed.flag
  live decision = calls.deciding_on(@flag)

  <li>
    <time datetime="{@flag.day}">
      <small>{locale.date(@flag.day, :short_weekday)}</small>
      <strong>{words.day(@flag.day)}</strong>
    </time>
    <div>
      <p>"{listed.name}, " <Estimated mb={in_mb(@flag.extra)}/> " extra"</p>
      if not @flag.note.is_blank() { <small>{@flag.note}</small> }
      if is_next_cycle { <small>"After the plan renews"</small> }
    </div>
    if listed.is_mine {
      <button
        class="ghost icon small"
        aria-label="Remove your flag for {words.day(@flag.day)}"
        on.click={await Server.heavy_days.remove(@decision.seen)}
      >
        <Icon name={icons.x}/>
      </button>
    }
  </li>
}

view FlagDialog(today: Date, on.close) {
  <dialog.Dialog aria-label="Flag a heavy day" on.close={on.close()}>
    // allow(unchecked-edit): the form only suggests tomorrow, and shows nothing that's saved.
    <form
      on.submit={
        await Server.heavy_days.add(form)
        on.close()
      }
    >
      <h2>"Flag a heavy day"</h2>
      <div class="pair">
        <Field label="Day" name="day" type="date" value="{today.plus_days(1) else today}" required/>
        <Field
          label="Extra GB"
          name="extra"
          inputmode="decimal"
          autocomplete="off"
          required
          autofocus
        />
      </div>
      <p class="muted">
        "Count only what's on top of your usual day. As a guide, an hour of video is 1 GB, or 3 GB in HD, and an hour of music is 0.1 GB."
      </p>
      <Field
        label="What for? (optional)"
        name="note"
        placeholder="Train to Gran's"
        autocomplete="off"
      />
      <footer>
        <button type="button" on.click={on.close()}>"Cancel"</button>
        <button class="primary">"Flag it"</button>
      </footer>
    </form>
  </dialog.Dialog>
}
