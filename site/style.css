@import "stet/look";

/* Deep sea on warm sand. The build works out the page's other colors from these. */
@palette { color: #0b6285; gray: warm }

:root {
  --font-heading: "Iowan Old Style", Charter, Georgia, "Noto Serif", serif;
  --departed: var(--primary-text);
  --waiting: color-mix(in srgb, var(--departed) 45%, var(--background));
  --at-risk: #e9a13b;
}

/* A total stays on one line, and takes the room that it needs from its row. The longest fits a phone. */
main > .stats { display: flex; flex-wrap: wrap; margin-block: 1.5rem 2rem }
.stats > div { flex: 1 1 8rem; min-width: min-content }
.stats dt + dd { font-size: min(1.875rem, 7.5vw) }
.stats dt + dd, .number { white-space: nowrap }

main > .alert { max-width: none }
main :is(h1, h2, hgroup p, .alert) { overflow-wrap: anywhere }
.columns { align-items: start }
.columns:has(> .wide) { --column-width: 19rem }
.pair { display: grid; grid-template-columns: 1fr 1fr; gap: 1rem; align-items: start }

.two-lines small { display: block; overflow: hidden; text-overflow: ellipsis; font-weight: 400; color: var(--muted-foreground) }
.badges { display: inline-grid; justify-items: start; gap: .2rem }
.person { display: inline-flex; align-items: center; gap: .6rem }
@media print { .no-print, .whoami { display: none } }

/* The frame */
.whoami { flex-wrap: nowrap; justify-content: space-between }
.whoami > a { display: flex; align-items: center; gap: .6rem; min-width: 0; color: inherit; text-decoration: none }
.whoami small { display: block; color: var(--muted-foreground) }


/* Signing in */
.welcome { display: grid; grid-template-columns: repeat(auto-fit, minmax(min(24rem, 100%), 1fr)); align-items: center; gap: 2rem; min-height: 100dvh; padding: 0 }
.pitch { display: grid; align-content: center; gap: 1.25rem; height: 100%; padding: clamp(1.5rem, 6vw, 5rem); color: #fff; background: linear-gradient(165deg, #06364c, #0b6285 70%, #2a8c9b) }
.pitch > * { margin: 0 }
.pitch h1 { font-size: clamp(1.9rem, 4vw, 3rem); line-height: 1.1 }
.pitch .brand { display: flex; align-items: center; gap: .5rem; font-weight: 600; color: #ffd9a0 }
.sign-in { width: calc(100% - 2rem); max-width: 24rem; margin: 0 auto 2rem }
.signed-out { visibility: hidden }
.sign-in-again { width: 26rem; border: 0; background: none; box-shadow: none }
.sign-in-again[open] { display: grid; gap: 1rem }
.sign-in-again > .row { order: -1 }
.sign-in-again::backdrop { background: var(--background) }

/* The plan */
.staircase { display: flex; flex-wrap: wrap; align-items: end; gap: 4px; margin: 0; padding: 0; list-style: none }
.staircase li { flex: 1 1 5.5rem; padding: .75rem; border-top: 3px solid var(--primary); border-radius: 0 0 4px 4px; color: var(--muted-foreground); background: color-mix(in srgb, var(--primary) 9%, transparent) }
.staircase strong { display: block; font: 600 1.5rem var(--font-heading); color: var(--foreground) }
@media (max-width: 40rem) {
  .staircase { display: grid }
  .staircase li { display: flex; align-items: baseline; justify-content: space-between; padding: .5rem .75rem !important; border-top: 0; border-inline-start: 3px solid var(--primary) }
}

/* The statements that are still to be issued. A long amount goes below its name. */
.due > li { flex-wrap: wrap; justify-content: end }
.due > li > div { flex: 1 1 7rem }

/* Why a statement is held */
.held :is(p, ul) { max-width: none; margin: 0 }

/* A statement's lines. Wherever they aren't cards, nine columns have to fit. So all but money can
   wrap, and the text shrinks with the room that it has. */
.lines { container-type: inline-size }
.lines .wrap { min-width: 0; overflow-wrap: normal }
:is(.lines, .canceled-trips) :is(.two-lines, small) { white-space: normal; overflow-wrap: anywhere }
.lines .two-lines small { font-size: .93em }
@container (width > 48rem) {
  .lines :is(td, th) { padding-inline: .375rem; font-size: min(1em, 1.5cqi) }
}
@media print {
  .lines :is(td, th) { padding-inline: .3em; font-size: min(.75rem, 1.6cqi) }
  .lines td:not(.wrap) { white-space: nowrap }
}

/* The canceled trips below them */
.canceled-trips h3 { break-after: avoid }

/* A booking's history */
.timeline { display: grid; margin: 0; padding: 0; list-style: none }
.timeline li { position: relative; display: grid; gap: .15rem; margin-inline-start: .3rem; padding: 0 0 1rem 1.25rem; border-inline-start: 2px solid var(--border) }
.timeline li:last-child { border-color: transparent }
.timeline li::before { content: ""; position: absolute; inset: .3rem auto auto -6px; width: 10px; height: 10px; border-radius: 50%; background: var(--primary) }
.timeline p { margin: 0 }
.timeline q { font-style: italic; overflow-wrap: anywhere }

/* The months that a cancellation would drop */
.month-at-risk > p { max-width: none; margin: 0; padding: .4rem .6rem; border-radius: var(--radius); background: var(--muted) }

/* Commission that's waiting, by month */
.bars { display: grid; gap: .75rem; margin: 0; padding: 0; list-style: none }
.bars li { display: grid; grid-template-columns: 1fr auto; gap: .25rem }
.bars i { grid-column: 1 / -1; min-width: 3px; height: .5rem; border-radius: 0 4px 4px 0; background: var(--waiting) }
