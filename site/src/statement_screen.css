/* Why a statement is held */
.held :is(p, ul) { max-width: none; margin: 0 }

/* A statement's lines. Wherever they aren't cards, nine columns have to fit. So all but money can
   wrap, and the text shrinks with the room that it has. */
.lines { container-type: inline-size }
.lines :global(.wrap) { min-width: 0; overflow-wrap: normal }
.lines :global(:is(.two-lines, small)) { white-space: normal; overflow-wrap: anywhere }
.lines :global(.two-lines small) { font-size: .93em }
@container (width > 48rem) {
  .lines :global(:is(td, th)) { padding-inline: .375rem; font-size: min(1em, 1.5cqi) }
}
@media print {
  .lines :global(:is(td, th)) { padding-inline: .3em; font-size: min(.75rem, 1.6cqi) }
  .lines :global(td:not(.wrap)) { white-space: nowrap }
}

@media print { .no-print { display: none } }
