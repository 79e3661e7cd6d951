.ladder { display: grid; gap: .5rem; margin: 0 }
ol, ul { display: flex; margin: 0; padding: 0; list-style: none }

/* A container query can't read a variable, but it can read its container's font size. So that's set
   to the width that the tiers need, and the query below asks whether there's less. */
.room { container-type: inline-size }
.rungs { font-size: var(--font-size) }

.bands li { flex: 1 1 0; min-width: 0; overflow: hidden; padding: .25rem .5rem .6rem; border-inline-start: 2px solid var(--border); font-size: .85em; color: var(--muted-foreground) }
.bands strong { display: block; font: 600 1.35rem var(--font-heading) }
.bands [aria-current] { border-color: var(--primary); color: var(--primary-text) }

.track { display: flex; height: 2rem; overflow: hidden; border-radius: 0 6px 6px 0; background: var(--muted) }
.track span { flex: none; box-shadow: inset -1.5px 0 var(--background) }

@container (width < 1em) {
  .rungs { display: grid; grid-template-columns: 2rem 1fr }
  .bands { display: grid; grid-auto-rows: 1fr }
  .bands li { display: flex; flex-wrap: wrap; align-items: baseline; justify-content: space-between; column-gap: .5rem; padding: .25rem 0 .4rem .6rem; border-inline-start: 0; border-top: 2px solid var(--border) }
  .bands [aria-current] { border-color: var(--primary) }
  .track { order: -1; flex-direction: column; height: auto; border-radius: 0 0 6px 6px }
  /* A tier is short this way up, so the gap after a thin bar shrinks with it. */
  .track span { box-shadow: none; mask: linear-gradient(to top, transparent min(1.5px, 25%), #000 0) }
}

.legend { flex-wrap: wrap; gap: .25rem 1rem; font-size: .85em; color: var(--muted-foreground) }
.legend i { display: inline-block; width: .7em; height: .7em; margin-inline-end: .4em; border-radius: 2px }
figcaption { font-size: 1em; font-weight: 500; color: var(--foreground) }

.departed { background: var(--departed) }
.waiting { background: var(--waiting) }
.at-risk { background: var(--at-risk) }
.in-review { background: repeating-linear-gradient(135deg, var(--waiting) 0 2px, transparent 2px 5px) }
