ul:empty { display: none }
li { flex-wrap: nowrap }
li > div { min-width: 0; overflow-wrap: anywhere }
time { flex: none; min-width: 3.75rem; padding: .25rem; border-radius: .5rem; text-align: center; font-size: .8125rem; background: var(--secondary) }
time > * { display: block }
