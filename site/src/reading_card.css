form { gap: .75rem }
form > button { width: 100% }
fieldset { display: grid; gap: .375rem }
.with-unit { display: grid; grid-template-columns: minmax(0, 1fr) 5rem; gap: .5rem }
.with-unit > * { height: 2.75rem }
.with-unit input { font-size: 1.25rem; font-weight: 600 }
.latest, details { font-size: .875rem }
details p { margin-top: .5rem; color: var(--muted-foreground) }
