.queue { display: grid; gap: .75rem; margin: 0; padding: 0; list-style: none }
.queue > li { display: flex; flex-wrap: wrap; gap: 1rem 2rem }
.what, .who, .decide { display: grid; align-content: start; gap: .25rem; min-width: 0 }
.what, .who { flex: 1 1 16rem; overflow-wrap: anywhere }
.what a { color: inherit; text-decoration: none }
.what a:hover { text-decoration: underline }
.what > *, .who > p { margin: 0 }
.decide { justify-items: end; align-content: space-between; gap: .5rem; margin-inline-start: auto }
.decide strong { font-size: 1.25rem }
.asking { flex: 1 0 100%; min-width: 0 }
