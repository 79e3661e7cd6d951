/* What several screens share. The styles for one file's views are beside it, in src/. */
@import "stet/look";

/* Deep sea on warm sand. The build works out the page's other colors from these. */
@palette { color: #0b6285; gray: warm }

:root {
  --font-heading: "Iowan Old Style", Charter, Georgia, "Noto Serif", serif;
  --departed: var(--primary-text);
  --waiting: color-mix(in srgb, var(--departed) 45%, var(--background));
  --at-risk: #e9a13b;
}

/* A total stays on one line, and takes the room that it needs from its row. The longest fits a phone. */
main > .stats { display: flex; flex-wrap: wrap; margin-block: 1.5rem 2rem }
.stats > div { flex: 1 1 8rem; min-width: min-content }
.stats dt + dd { font-size: min(1.875rem, 7.5vw) }
.stats dt + dd, .number { white-space: nowrap }

main > .alert { max-width: none }
main :is(h1, h2, hgroup p, .alert) { overflow-wrap: anywhere }
.columns { align-items: start }
.columns:has(> .wide) { --column-width: 19rem }
.pair { display: grid; grid-template-columns: 1fr 1fr; gap: 1rem; align-items: start }
