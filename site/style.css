@import "stet/look";

@palette { color: #0b6e99; gray: cool }

:root { --axis-width: 2.5rem }

html, body { background: light-dark(#f1f6f9, #0e1317) }
h2 { font-size: 1rem }
hgroup p { margin: 0; font-size: 0.8rem }

.app { max-width: 92rem; margin: auto; padding: 0 clamp(0.6rem, 2vw, 1.5rem) 2rem }
.top { min-height: 3.5rem; padding-block: 0.5rem }
.wordmark { display: flex; gap: 0.5rem; align-items: center; font-size: 1.05rem; font-weight: 700 }
.wordmark svg { width: 1.5rem; height: 1.5rem; color: var(--primary-text) }

.workspace { display: grid; grid-template-columns: minmax(0, 1fr) 22.5rem; gap: 1rem; align-items: start }
.workspace > .stack { gap: 1rem; min-width: 0 }
.workspace :is(h1, h2, p) { margin: 0 }
.workspace .card { padding: 0.9rem 1rem }

@media (max-width: 62rem) {
  .workspace { grid-template-columns: minmax(0, 1fr) }

  /* In one column, a selection's figures come straight after the chart. */
  .workspace > .stack { display: contents }
  .fixtures { order: 1 }
  .season { order: 2 }
}

@media (max-width: 36rem) {
  .top { padding-block: 0.75rem }
  .top .end { gap: 0.35rem; margin: 0 }
  .top button { padding-inline: 0.55rem; font-size: 0.8rem }
  .top button svg { display: none }
}

/* Each account has one color everywhere. Only the leaks' are warm. */
.trickle { --color: light-dark(#e11d48, #fb5c7c) }
.refill { --color: light-dark(#f08c00, #fbb024) }
.empty_house { --color: light-dark(#b4400f, #f97f45) }
.garden { --color: light-dark(#5fa845, #6dbb52) }
.shower { --color: light-dark(#2379d8, #3f8fe8) }
.washer { --color: light-dark(#9563e0, #b18af0) }
.dishwasher { --color: light-dark(#0d9488, #2dd4bf) }
.toilet { --color: light-dark(#1e3265, #d5defa) }
.tap { --color: light-dark(#6cc9f0, #7dd3fc) }
.unexplained { --color: light-dark(#9aa7b5, #6b7886) }
.gap { --color: light-dark(#ddd5c6, #4d473c) }

.water { fill: var(--color) }

.legend::before {
  content: "";
  display: inline-block;
  flex: none;
  width: 0.7rem;
  height: 0.7rem;
  margin-right: 0.45rem;
  border-radius: 3px;
  background: var(--color);
}

dialog:has(.lines) { width: 38rem }
dialog .alert { margin: 0 }

/* A long form scrolls under its buttons, and a field that takes the focus stays clear of them. */
dialog:has(> form > footer) { padding-bottom: 0; scroll-padding-bottom: 6rem }
dialog > form { background: inherit }
dialog > form > footer { position: sticky; bottom: 0; padding-bottom: 1rem; background: inherit }

.readings { display: grid; gap: 0.5rem }
.fields { display: grid; grid-template-columns: repeat(auto-fit, minmax(7.5rem, 1fr)); gap: 0.75rem; align-items: end }
.pairs { grid-template-columns: repeat(auto-fit, minmax(min(12rem, 100%), 1fr)) }
.modes { column-gap: 1.25rem }
.lines { max-height: 8rem; font-family: var(--font-mono, monospace); font-size: 0.85rem }
