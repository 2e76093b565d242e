// The answer to "will the data last?", and the figures behind it.
import icons { Icon }
import time { Date }
import ../../share/gigabytes { in_mb, rough }
import ../../src/board { Board }
import ../../src/forecast { ToBuy, Verdict }
import ./amounts as figures { Bar, Estimated, EstimatedDaily, Known }
import ./words

pub view VerdictCard(board: Board) {
  outlook = board.outlook
  pool = in_mb(board.pool)
  known = in_mb(board.known)
  left = pool - known - outlook.unseen.likely

  <section class="card verdict {tone(outlook.verdict)}" aria-label="Forecast">
    <div class="answer">
      <Icon name={icon(outlook.verdict)}/>
      <div><h2>{headline(board)}</h2><p>{detail(board)}</p></div>
    </div>
    <Bar class="large" known={known} estimated={outlook.unseen.likely} scale={pool}/>
    <dl class="figures">
      <div>
        <dt><span class="swatch known-fill"></span>"Known used"</dt>
        <dd><Known amount={board.known}/></dd>
        <dd>"from readings"</dd>
      </div>
      <div>
        <dt><span class="swatch estimated-fill"></span>"Probably used since"</dt>
        <dd><Estimated mb={outlook.unseen.likely}/></dd>
        <dd>"give or take {rough(outlook.unseen.doubt)} GB"</dd>
      </div>
      <div>
        <dt><span class="swatch"></span>"Probably left"</dt>
        <dd><Estimated mb={round_down(left)}/></dd>
        <dd>"of {gigabytes.exact(board.pool)}"</dd>
      </div>
    </dl>
    if outlook.verdict is :runs_out | :close | :lasts {
      <p class="budget">
        "You're using " <EstimatedDaily mb={outlook.pace}/> " a day between you. "
        if outlook.daily_budget >= 10 {
          "Up to "
          <EstimatedDaily mb={round_down(outlook.daily_budget, step: 10)}/>
          " a day would last."
        } else {
          "There's next to nothing to spare for ordinary days."
        }
      </p>
    }
    if outlook.to_buy is some(amounts) { <AmountsToBuy amounts={amounts}/> }
  </section>
}

view AmountsToBuy(amounts: ToBuy) {
  <div class="to-buy">
    <h3>"How much to buy"</h3>
    if amounts.probably_enough is some(mb) { <p>"Probably enough: " <Estimated mb={mb}/></p> }
    <p>"To be safe: " <Estimated mb={amounts.to_be_safe}/></p>
  </div>
}

// What's to spare is rounded down, just as what's used is rounded up.
fn round_down(mb: Int, step: Int = 100) -> Int { max(0, mb) / step * step }

fn headline(board: Board) -> Text {
  match board.outlook.verdict {
    :no_readings => "Waiting for a first reading"
    :used_up => "The data has run out"
    :probably_used_up => "It has probably run out"
    :runs_out => "It may run out {when(board.outlook.run_out.likely, board, "around")}"
    :close => "It could be close"
    :lasts => "The data should last"
  }
}

fn detail(board: Board) -> Text {
  (run_out, final) = (board.outlook.run_out, board.outlook.at_renewal)
  renews = words.day(board.cycle.renews)
  spare = rough(round_down(in_mb(board.pool) - final.likely))
  earliest = when(run_out.earliest, board, "as early as")
  match board.outlook.verdict {
    :no_readings => "Nothing is known about this cycle yet, so everything here is a guess."
    :used_up => "The readings alone reach the {words.pool(board)}. It renews on {renews}."
    :probably_used_up =>
      "That's only an estimate, and fresh readings would settle it. It renews on {renews}."
    :runs_out if run_out.latest is none =>
      "It could go {earliest}, or with luck last until it renews on {renews}."
    :runs_out => "Even at a lighter pace, it would be gone {when(run_out.latest, board, "by")}. It renews on {renews}."
    :close => "You'll probably have about {spare} GB to spare, but it could run out {earliest}."
    :lasts => "You'll probably have about {spare} GB to spare when it renews on {renews}."
  }
}

// Gives "today", "tomorrow" or words such as "around Mar 14".
fn when(day: Date?, board: Board, preposition: Str) -> Text {
  date = day else return "before it renews"
  match time.days_between(board.today, date) {
    0 => "today"
    1 => "tomorrow"
    else => "{preposition} {words.day(date)}"
  }
}

table tone(verdict: Verdict) -> Literal {
  :no_readings                   => "is-unknown"
  :lasts                         => "is-good"
  :close                         => "is-close"
  :runs_out or :probably_used_up => "is-bad"
  :used_up                       => "is-bad"
}

table icon(verdict: Verdict) -> icons.Drawing {
  :no_readings => icons.hourglass
  :lasts       => icons.circle_check
  :close       => icons.gauge
  else         => icons.triangle_alert
}
