// This cycle's readings, and how earlier cycles ended.
import locale
import extra/data_table { column }
import ../../share/gigabytes
import ../../src/history { Entry, PastCycle }
import ./amounts { Known }
import ./layout { Shell }
import ./words

view HistoryScreen() at "/history" in Shell {
  live entries = await Server.history.this_cycle()
  live past = await Server.history.past_cycles()

  <title>"History · Will the Data Last"</title>
  <header>
    <hgroup>
      <h1>"History"</h1>
      <p>"These figures are all as people entered them. Nothing here is estimated."</p>
    </hgroup>
  </header>
  <section class="card stack this-cycle">
    <h2>"This cycle"</h2>
    <EntryTable entries={@entries}/>
  </section>
  <section class="card stack past-cycles">
    <hgroup>
      <h2>"Past cycles"</h2>
      <p>"Anything that was used after someone's last reading isn't counted."</p>
    </hgroup>
    <CycleTable cycles={@past}/>
  </section>
}

view EntryTable(entries: List<Entry>) {
  live columns = [
    column("name", "Who"),
    column("day", "As of"),
    column("total", "Total", numeric: true),
    column("rise", "Up by", numeric: true),
  ]
  live table = data_table.table(entries, entry => entry.id, @columns)

  <data_table.Table
    table={@table}
    label="This cycle's readings"
    empty="Nobody has entered a reading yet."
    cards={false}
  >
    view cell(entry, field) {
      match field {
        "name" => "{entry.name}"
        "day" => "{words.weekday_and_day(entry.day)}"
        "total" => <Known amount={entry.total}/>
        else => "{gigabytes.exact(entry.rise)}"
      }
    }
  </data_table.Table>
  if @table.page_count > 1 { <data_table.Footer table={@table}/> }
}

view CycleTable(cycles: List<PastCycle>) {
  live columns = [
    column("starts", "Cycle"),
    column("readings", "Last readings", sortable: false, has_data: false),
    column("known", "Known used", numeric: true),
    column("pool", "Pool", numeric: true),
    column("allowance", "Made up of", sortable: false),
  ]
  live table = data_table.table(cycles, past => "{past.number}", @columns)

  <data_table.Table
    table={@table}
    label="Past cycles"
    empty="A cycle is listed here once the plan has renewed."
  >
    view cell(past, field) {
      match field {
        "starts" => "{words.day(past.starts)} – {locale.date(past.last_day)}"
        "readings" => <FinalReadings past={past}/>
        "known" => <Known amount={past.known}/>
        "pool" => "{gigabytes.exact(past.pool)}"
        else => <PoolParts past={past}/>
      }
    }
  </data_table.Table>
}

view FinalReadings(past: PastCycle) {
  <div class="lines">
    if past.readings.is_empty() { <p class="muted">"None"</p> }
    for last in past.readings {
      <p>
        "{last.name}: {gigabytes.exact(last.total)} "
        <span class="muted">"on {words.day(last.day)}"</span>
      </p>
    }
  </div>
}

view PoolParts(past: PastCycle) {
  <ul class="lines pool-parts">
    <li>"{gigabytes.exact(past.allowance)} " <span class="muted">"allowance"</span></li>
    if past.carried_over is some(amount) {
      <li>"{gigabytes.exact(amount)} " <span class="muted">"carried over"</span></li>
    }
    for top_up in past.top_ups {
      <li>
        "{gigabytes.exact(top_up.amount)} "
        <span class="muted">"top-up on {words.day(top_up.day)}"</span>
      </li>
    }
  </ul>
}
