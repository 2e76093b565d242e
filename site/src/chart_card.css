.readout { color: var(--muted-foreground) }

.plot { position: relative; flex: 1; min-height: clamp(13rem, 28vw, 18rem); margin: 1.25rem 0 1.5rem 3rem; font-size: .75rem; touch-action: pan-y }
.plot > svg { position: absolute; width: 100%; height: 100% }
.plot > span { position: absolute; white-space: nowrap; color: var(--muted-foreground) }

line, polyline { fill: none; vector-effect: non-scaling-stroke }
.rule { stroke: var(--border) }
.pointed { fill: var(--foreground); opacity: .07 }
.band { fill: var(--estimated); opacity: .15 }
.stripe { fill: var(--estimated) }
.stripe-ground { fill: var(--estimated); opacity: .2 }
.known-area { fill: var(--known) }
.forecast { stroke: var(--estimated); stroke-width: 2.5; stroke-dasharray: 6 5 }
.now { stroke: var(--muted-foreground) }
.pool-line { stroke: var(--foreground); stroke-width: 1.5 }

.y-label { right: 100%; padding-right: .5rem; translate: 0 50% }
.x-label { top: 100%; padding-top: .375rem; translate: -50% }
.now-label { bottom: 100%; translate: -50%; font-weight: 600 }
.plot > .pool-label { left: .25rem; padding: 0 .25rem; margin-bottom: 2px; color: var(--foreground); background: var(--card); font-weight: 600 }
.plot > .flag { bottom: .25rem; translate: -50%; color: var(--estimated-text) }

/* A reading from this hour has no width yet as a step, so a dot shows the level. */
.known-now { width: .75rem; height: .75rem; translate: -50% 50%; border: 2px solid var(--card); border-radius: 50%; background: var(--known) }
.run-out { width: .875rem; height: .875rem; translate: -50% 50%; border: 2px solid var(--card); border-radius: 50%; background: var(--destructive) }
.run-out span { position: absolute; right: 0; bottom: 1rem; padding: 0 .5rem; border-radius: 1rem; font-weight: 650; color: var(--destructive); background: var(--destructive-soft) }

.legend { display: flex; flex-wrap: wrap; gap: .25rem 1.25rem; margin: 0; padding: 0; list-style: none; font-size: .8125rem; color: var(--muted-foreground) }
.forecast-key { display: inline-block; width: 1.25rem; margin-inline-end: .4em; vertical-align: middle; border-top: 2px dashed var(--estimated); background: color-mix(in srgb, var(--estimated) 15%, transparent); box-shadow: 0 0 0 3px color-mix(in srgb, var(--estimated) 15%, transparent) }
