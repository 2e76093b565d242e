.verdict { display: grid; gap: 1.25rem; align-content: space-between; --tone: var(--muted-foreground); --soft: var(--secondary) }
.is-good { --tone: var(--success); --soft: var(--success-soft) }
.is-close { --tone: var(--warning); --soft: var(--warning-soft) }
.is-bad { --tone: var(--destructive); --soft: var(--destructive-soft) }

.answer { display: flex; gap: 1rem; align-items: start; padding: 1.125rem; border-radius: var(--radius); background: var(--soft) }
.answer > :global(svg) { flex: none; width: 2rem; height: 2rem; color: var(--tone) }
.answer h2 { font-size: clamp(1.25rem, 3vw, 1.75rem); line-height: 1.2; margin-bottom: .25rem; color: var(--tone) }

.figures { display: grid; grid-template-columns: repeat(3, 1fr); gap: .125rem 1rem; margin: 0 }
.figures div { display: grid; grid-row: span 3; grid-template-rows: subgrid }
.figures dt, .figures dd { margin: 0; font-size: .8125rem; color: var(--muted-foreground) }
.figures dt + dd { font-size: clamp(1.0625rem, 3.5vw, 1.625rem); white-space: nowrap }
.budget { max-width: none; padding-top: 1rem; border-top: 1px solid var(--border) }
.to-buy { display: flex; flex-wrap: wrap; gap: .25rem 1.5rem; align-items: baseline; padding-top: 1rem; border-top: 1px solid var(--border) }
.to-buy h3 { flex-basis: 100%; font-size: inherit }
.to-buy > * { margin: 0 }
.large:global(.bar) { margin: 0; height: 2rem; border-radius: .5rem }
