.known { color: var(--known-text); font-weight: 650; font-variant-numeric: tabular-nums; white-space: nowrap }
.estimated { color: var(--estimated-text); font-style: italic; font-weight: 500; white-space: nowrap }

.bar { display: flex; height: .5rem; border-radius: 1rem; overflow: hidden; background: var(--secondary) }
.bar span { flex: none; transition: width .4s }
