/* The months that a cancellation would drop */
.month-at-risk > p { max-width: none; margin: 0; padding: .4rem .6rem; border-radius: var(--radius); background: var(--muted) }

/* Commission that's waiting, by month */
.bars { display: grid; gap: .75rem; margin: 0; padding: 0; list-style: none }
.bars li { display: grid; grid-template-columns: 1fr auto; gap: .25rem }
.bars i { grid-column: 1 / -1; min-width: 3px; height: .5rem; border-radius: 0 4px 4px 0; background: var(--waiting) }
