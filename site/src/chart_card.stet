// The cycle from start to renewal: what's known, what's estimated, and where it's heading.
import icons { Icon }
import time
import ../../share/gigabytes { in_mb, rough }
import ../../src/board { Board }
import ../../src/heavy_days { ListedFlag }
import ./amounts { Estimated, Known, percent }
import ./plot { Scale }
import ./words

pub view ChartCard(board: Board, flags: [ListedFlag]) {
  // The day that's pointed at, counting from 0.
  var pointed: Int? = none
  live last_day = board.cycle.length() - 1
  live shown_day = min(@pointed else @last_day, @last_day)
  live scale = plot.scale_for(board.course, in_mb(board.pool))

  fn point_at(day: Int) { @pointed = day.clamp(0, @last_day) }

  fn point_across(fraction: F64) {
    @pointed = (fraction * F64(@last_day + 1)).to_int_clamped(0, @last_day)
  }

  <section class="card stack chart">
    <h2>"Where it's heading"</h2>
    <Readout board={board} day={@shown_day}/>
    <div
      class="plot"
      tabindex="0"
      role="group"
      aria-label="Chart of this cycle. The arrow keys move from day to day."
      on.pointerdown={point_across(event.x / event.width)}
      on.pointermove={point_across(event.x / event.width)}
      on.pointerleave={if not event.touch { @pointed = none }}
      on.blur={@pointed = none}
      on.keydown.left.prevent={point_at(@shown_day - 1)}
      on.keydown.right.prevent={point_at(@shown_day + 1)}
    >
      <Drawing board={board} scale={@scale} pointed={@pointed}/>
      <Axes board={board} scale={@scale}/>
      <Marks board={board} scale={@scale} flags={flags}/>
    </div>
    <ul class="legend">
      <li><span class="swatch known-fill"></span>"Known from readings"</li>
      <li><span class="swatch estimated-fill"></span>"Probably used"</li>
      <li><span class="forecast-key"></span>"Forecast, and its range"</li>
    </ul>
  </section>
}

view Readout(board: Board, day: Int) {
  midnight = (day + 1) * 24
  point = board.course.points.first_where(it => it.hour == midnight) else return

  // What's known at that point includes readings from the first hour of the next day.
  before = board.course.points.last_where(it => it.hour < midnight) else return

  <p class="readout" aria-live="polite">
    "By the end of {words.day(board.cycle.day(day))}: "
    <Estimated mb={point.total.likely}/>
    if point.total.low < point.total.high {
      " ({rough(point.total.low)} to {rough(point.total.high)})"
    }
    ", of which " <Known amount={before.known}/> " is known."
  </p>
}

view Drawing(board: Board, scale: Scale, pointed: Int?) {
  course = board.course
  ahead = course.points.filter(point => point.hour >= course.now)

  <svg viewBox="0 0 {plot.width} {plot.height}" preserveAspectRatio="none" aria-hidden="true">
    <defs>
      <pattern
        id="stripes"
        width="9"
        height="9"
        patternUnits="userSpaceOnUse"
        patternTransform="rotate(45)"
      >
        <rect class="stripe-ground" width="9" height="9"/>
        <rect class="stripe" width="3" height="9"/>
      </pattern>
    </defs>
    for mb in scale.ticks() key mb {
      <line class="rule" x1="0" x2={plot.width} y1={scale.y(mb)} y2={scale.y(mb)}/>
    }
    if pointed is some(day) {
      <rect class="pointed" x={scale.x(day * 24)} width={scale.x(24)} height={plot.height}/>
    }
    <polygon class="band" points={scale.band(ahead)}/>
    <polygon class="likely-area" fill="url(#stripes)" points={scale.likely_area(course)}/>
    <polygon class="known-area" points={scale.known_area(course)}/>
    <polyline class="forecast" points={scale.line(ahead, it => it.likely)}/>
    <line class="now" x1={scale.x(course.now)} x2={scale.x(course.now)} y1="0" y2={plot.height}/>
    <polyline class="pool-line" points={scale.pool_line(board)}/>
  </svg>
}

// Words are laid over the drawing and aren't part of it, so that they don't stretch with it.
view Axes(board: Board, scale: Scale) {
  for mb in scale.ticks() key mb {
    <span class="y-label" style.bottom="{percent(mb, scale.top)}%">
      {gigabytes.exact(gigabytes.from_mb(mb))}
    </span>
  }
  for day in 0..board.cycle.length() - 3 by 7 {
    <span class="x-label" style.left="{percent(day * 24, scale.hours)}%">
      {words.day(board.cycle.day(day))}
    </span>
  }
}

view Marks(board: Board, scale: Scale, flags: [ListedFlag]) {
  pool = in_mb(board.pool)
  level = percent(pool, scale.top)

  <span class="now-label" style.left="{percent(board.course.now, scale.hours)}%">"Now"</span>
  <span
    class="known-now"
    style.left="{percent(board.course.now, scale.hours)}%"
    style.bottom="{percent(in_mb(board.known), scale.top)}%"
  ></span>
  <span class="pool-label" style.bottom="{level}%">
    "{gigabytes.exact(board.pool)} {words.pool(board)}"
    if board.top_ups.last() is some(last) { " from {words.day(last.day)}" }
  </span>
  if board.outlook.verdict is :runs_out
      and board.outlook.run_out.likely is some(day)
      and plot.crossing(board.course.points, pool) is some(hour) {
    <span class="run-out" style.left="{percent(hour, scale.hours)}%" style.bottom="{level}%">
      <span>"≈ {words.day(day)}"</span>
    </span>
  }
  for listed in flags if board.cycle.has(listed.flag.day) {
    noon = time.days_between(board.cycle.starts, listed.flag.day) * 24 + 12
    <span class="flag" style.left="{percent(noon, scale.hours)}%" title="{listed.name}'s heavy day">
      <Icon name={icons.flag}/>
    </span>
  }
}
