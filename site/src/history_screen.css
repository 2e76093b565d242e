.lines { margin: 0; padding: .375rem 0; list-style: none }
.lines > * { margin: 0 }
.lines span { white-space: nowrap }
