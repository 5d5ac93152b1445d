.app { display: grid; grid-template: auto minmax(0, 1fr) / clamp(19rem, 27vw, 27rem) minmax(0, 1fr) clamp(18.5rem, 22vw, 23rem); height: 100dvh; }

.bar { grid-column: 1 / -1; display: flex; align-items: center; gap: 1rem; padding: 0.5rem 1rem; border-bottom: 1px solid var(--border); }
h1 { display: flex; align-items: center; gap: 0.6rem; margin: 0; font-size: 1.05rem; white-space: nowrap; }
h1 :global(svg) { box-sizing: content-box; padding: 0.35rem; border-radius: 7px; background: var(--lcd-ink); color: var(--lcd); }

main { display: flex; flex-direction: column; min-width: 0; border-inline: 1px solid var(--border); background: var(--card); }

@media (width < 1100px) {
  .app { grid-template: none / 19rem minmax(0, 1fr); grid-template-rows: auto auto 1fr; height: auto; }
  main { grid-row: span 2; }
}

@media (width < 760px) {
  .app { grid-template: none / minmax(0, 1fr); }
  main { border-inline: 0; border-block: 1px solid var(--border); }
}
