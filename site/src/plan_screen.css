.staircase { display: flex; flex-wrap: wrap; align-items: end; gap: 4px; margin: 0; padding: 0; list-style: none }
.staircase li { flex: 1 1 5.5rem; padding: .75rem; border-top: 3px solid var(--primary); border-radius: 0 0 4px 4px; color: var(--muted-foreground); background: color-mix(in srgb, var(--primary) 9%, transparent) }
.staircase strong { display: block; font: 600 1.5rem var(--font-heading); color: var(--foreground) }
@media (max-width: 40rem) {
  .staircase { display: grid }
  .staircase li { display: flex; align-items: baseline; justify-content: space-between; padding: .5rem .75rem !important; border-top: 0; border-inline-start: 3px solid var(--primary) }
}
