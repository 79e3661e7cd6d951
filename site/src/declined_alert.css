.declined > div { flex: 1; min-width: 0 }
.declined p { max-width: none; margin: 0 }
.declined > button { flex: none; align-self: start }
