// Every amount that's been used is drawn by one of these, so a reading and an estimate never look
// alike. Readings are solid and blue. Estimates are striped and purple, and begin with ≈.
import ../../share/gigabytes { Gb }

pub view Known(amount: Gb) { <span class="known">{gigabytes.exact(amount)}</span> }

pub view Estimated(mb: Int) { <span class="estimated">"≈ {gigabytes.rough(mb)} GB"</span> }

pub view EstimatedDaily(mb: Int) { <span class="estimated">"≈ {gigabytes.fine(mb)} GB"</span> }

// What's known and then what's estimated, in a bar whose whole width is `scale`. All are in MB.
pub view Bar(known: Int, estimated: Int, scale: Int, ...div) {
  <div class="bar" aria-hidden="true" ...>
    <span class="known-fill" style.width="{percent(known, scale)}%"></span>
    <span
      class="estimated-fill"
      style.width="{percent(min(estimated, scale - known), scale)}%"
    ></span>
  </div>
}

// Rounded to two places, and kept from 0 to 100.
pub fn percent(part: Int, whole: Int) -> F64 {
  F64((part * 10_000 / max(1, whole)).clamp(0, 10_000)) / 100.0
}
