.risks { margin: 0; padding: 0; list-style: none }
li { display: grid; grid-template-columns: 1fr auto; gap: .15rem 1rem; padding-block: .6rem }
li + li { border-top: 1px solid var(--border) }
li > :nth-child(even) { text-align: end; font-variant-numeric: tabular-nums }
p { margin: 0; overflow-wrap: anywhere }
small { color: var(--muted-foreground) }
.date { white-space: nowrap }
