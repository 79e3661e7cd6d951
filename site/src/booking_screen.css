/* A booking's history */
.timeline { display: grid; margin: 0; padding: 0; list-style: none }
.timeline li { position: relative; display: grid; gap: .15rem; margin-inline-start: .3rem; padding: 0 0 1rem 1.25rem; border-inline-start: 2px solid var(--border) }
.timeline li:last-child { border-color: transparent }
.timeline li::before { content: ""; position: absolute; inset: .3rem auto auto -6px; width: 10px; height: 10px; border-radius: 50%; background: var(--primary) }
.timeline p { margin: 0 }
.timeline q { font-style: italic; overflow-wrap: anywhere }
