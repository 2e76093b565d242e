@import "stet/look";

@palette { color: #2457d6; gray: cool }

/* Readings are always solid blue, and estimates striped purple. */
:root {
  --radius: 12px;
  --known: light-dark(#2457d6, #6c9bff);
  --known-text: light-dark(#1d49b8, #93b6ff);
  --estimated: light-dark(#b146c9, #d98bec);
  --estimated-text: light-dark(#8f2aa6, #e3a8f2);
}

.known-fill { background: var(--known) }
.estimated-fill { background: repeating-linear-gradient(135deg, var(--estimated) 0 2px, color-mix(in srgb, var(--estimated) 20%, transparent) 2px 5px) }
.swatch { display: inline-block; width: .75em; height: .75em; margin-inline-end: .4em; border-radius: 3px }
.swatch:not(.known-fill, .estimated-fill) { background: var(--accent) }


.sign-in { width: 100%; max-width: 24rem; margin-inline: auto }
.signed-out { visibility: hidden }
.sign-in-again { width: 26rem; border: 0; background: none; box-shadow: none }
.sign-in-again[open] { display: grid; gap: 1rem }
.sign-in-again > .row { order: -1 }
.sign-in-again::backdrop { background: var(--background) }
fieldset[name=code] { display: contents }

/* A single column, for a screen that has one job. */
.focused { width: 100%; max-width: 34rem; margin-inline: auto; --gap: 1.25rem }
.pair { display: grid; grid-template-columns: 1fr 1fr; gap: 1rem; align-items: start }
.panels { display: grid; grid-template-columns: repeat(auto-fit, minmax(min(100%, 24rem), 1fr)); gap: 1.25rem; align-items: start }
.setting { display: grid; gap: .375rem; padding-top: 1rem; border-top: 1px solid var(--border) }
.offer { border-color: var(--ring); background: var(--selected) }

.board { display: grid; grid-template-columns: minmax(0, 1fr); gap: 1.25rem }
.board > .stack { align-content: start }
@media (width >= 56rem) {
  .board { grid-template-columns: minmax(0, 1fr) 22rem; grid-auto-flow: dense }
  .board:has(.counter[open]) > .verdict { align-self: start }
  .board > .most-needed { grid-column: 2 }
  .board > .pool { grid-column: 2; grid-row: span 2 }
}

.card > h2 + form { margin-top: 0 }
.list > li { column-gap: .75rem }
label [role=combobox] { width: 100% }
.row-buttons { display: flex; gap: .25rem; margin-inline-start: auto }
.brand > svg { overflow: visible; border-radius: .5rem }
.family > li { flex-wrap: wrap; align-items: center }
.family > li > div { flex: 1 1 6rem }
.family > li > div:has(+ .row-buttons svg) { flex-basis: 12rem }
