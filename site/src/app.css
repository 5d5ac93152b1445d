.app { display: grid; grid-template: auto minmax(0, 1fr) / clamp(19rem, 27vw, 27rem) minmax(0, 1fr) clamp(18.5rem, 22vw, 23rem); height: 100dvh; }

main { display: flex; flex-direction: column; min-width: 0; border-inline: 1px solid var(--border); background: var(--card); }

@media (width < 1100px) {
  .app { grid-template: none / 19rem minmax(0, 1fr); grid-template-rows: auto auto 1fr; height: auto; }
  main { grid-row: span 2; }
}

@media (width < 760px) {
  .app { grid-template: none / minmax(0, 1fr); }
  main { border-inline: 0; border-block: 1px solid var(--border); }
}
