li { flex-wrap: nowrap; align-items: center }
li > div { min-width: 0 }
strong { font-variant-numeric: tabular-nums; white-space: nowrap }
