.proposal { display: flex; flex-wrap: wrap; gap: 1rem 2rem }
.proposal > * { flex: 1 1 16rem; min-width: 0 }
.proposal p { margin: .5rem 0 0; overflow-wrap: anywhere }
h3 { margin: 0 0 .25rem }
ul { display: grid; gap: .15rem; margin: 0; padding: 0; list-style: none }
