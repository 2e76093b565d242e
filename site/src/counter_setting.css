details { font-size: .875rem }
details > .stack { margin-top: .5rem; --gap: .75rem }
form { gap: .75rem }
form > button { width: 100% }
