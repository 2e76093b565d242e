.final-readings { padding-block: .375rem }
.final-readings p { margin: 0 }
.final-readings span { white-space: nowrap }
