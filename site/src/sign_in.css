.welcome { display: grid; grid-template-columns: repeat(auto-fit, minmax(min(24rem, 100%), 1fr)); align-items: center; gap: 2rem; min-height: 100dvh; padding: 0 }
.pitch { display: grid; align-content: center; gap: 1.25rem; height: 100%; padding: clamp(1.5rem, 6vw, 5rem); color: #fff; background: linear-gradient(165deg, #06364c, #0b6285 70%, #2a8c9b) }
.pitch > * { margin: 0 }
.pitch h1 { font-size: clamp(1.9rem, 4vw, 3rem); line-height: 1.1 }
.pitch .brand { display: flex; align-items: center; gap: .5rem; font-weight: 600; color: #ffd9a0 }
.sign-in { width: calc(100% - 2rem); max-width: 24rem; margin: 0 auto 2rem }
.sign-in-again { width: 26rem; border: 0; background: none; box-shadow: none }
.sign-in-again[open] { display: grid; gap: 1rem }
.sign-in-again > .row { order: -1 }
.sign-in-again::backdrop { background: var(--background) }
