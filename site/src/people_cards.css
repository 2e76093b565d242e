ul { list-style: none; margin: 0; padding: 0; display: grid }
small { display: block; color: var(--muted-foreground) }
strong { overflow-wrap: anywhere }

.everyone li {
  display: grid;
  grid-template-columns: auto minmax(0, 1fr) auto auto;
  gap: .5rem .875rem;
  align-items: center;
  padding-block: .875rem;
}
.everyone li + li { border-top: 1px solid var(--border) }
.everyone li:first-child { padding-top: 0 }
.everyone li:last-child { padding-bottom: 0 }
.everyone li > :global(.bar) { grid-column: 2 / -1 }
.amount { text-align: end; white-space: nowrap }

.named { display: flex; gap: .875rem; align-items: center }
.named strong { font-size: 1.5rem; line-height: 1.2 }
.named > :global(.avatar) { width: 3rem; height: 3rem; font-size: 1.125rem }

.doubts { grid-template-columns: fit-content(7rem) 1fr auto; gap: .5rem .75rem; font-size: .875rem }
.doubts li { display: grid; grid-column: 1 / -1; grid-template-columns: subgrid; align-items: center }
.doubts li > :first-child { overflow: hidden; text-overflow: ellipsis; white-space: nowrap }
.doubts li:not(.most) { color: var(--muted-foreground) }
.doubts div span { display: block; height: .5rem; border-radius: 1rem; background: var(--estimated); opacity: .35 }
.doubts .most div span { opacity: 1 }

.most-needed > :global(button) { width: 100% }
details { font-size: .875rem }
details p { margin-top: .5rem; color: var(--muted-foreground) }
