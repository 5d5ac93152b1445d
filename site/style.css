@import "stet/look";

@palette { color: #1f7a4d; gray: warm }

:root {
  --lcd: #cfe0b4;
  --lcd-ink: #1b2a17;
  --good: light-dark(#1f7a4d, #5fc48f);
  --tight: light-dark(#b06f00, #edb64e);
  --bad: light-dark(#bd2f26, #ff8a80);
  --mono: ui-monospace, "DejaVu Sans Mono", Menlo, Consolas, monospace;
}

h2 { margin: 0; font-size: 1.05rem; }
h3 { margin: 0; font-size: 0.9rem; }
code { font-family: var(--mono); }

/* Text as a basic phone shows it. */
.lcd {
  margin: 0;
  padding: 0.6rem 0.7rem;
  border: 0;
  border-radius: 6px;
  background: var(--lcd);
  box-shadow: inset 0 1px 4px #0004;
  color: var(--lcd-ink);
  font: 0.78rem / 1.35 var(--mono);
  white-space: pre-wrap;
  overflow-wrap: anywhere;
}

/* A number that the customer replies with. */
.digit {
  flex: none;
  min-width: 1.35rem;
  padding: 0 0.25rem;
  border: 1px solid var(--border);
  border-bottom-width: 2px;
  border-radius: 5px;
  background: var(--card);
  color: var(--foreground);
  font: 600 0.72rem / 1.1rem var(--mono);
  text-align: center;
}
.digit.pinned { border-color: var(--primary); background: var(--primary); color: var(--primary-foreground); }

/* A bar that shows how much of a limit is used. */
.gauge { position: relative; flex: 1; height: 6px; border-radius: 3px; background: var(--border); }
.gauge > span { display: block; height: 100%; border-radius: inherit; background: var(--gauge, var(--good)); }

/* Two fields side by side. */
.pair { display: grid; grid-template-columns: repeat(2, minmax(0, 1fr)); align-items: start; gap: 0.75rem; }
.pair.bare { grid-template-columns: repeat(auto-fit, minmax(min(9rem, 100%), 1fr)); gap: 0.3rem 0.75rem; }
.pair textarea { min-height: 0; resize: none; }

/* A short field on the same line as its label. */
label.beside { display: flex; align-items: center; gap: 0.5rem; white-space: nowrap; }
label.beside input { width: 6rem; }

/* The look pulls a confirmation's detail up into its heading's margin, which this sheet removes. */
dialog > h2 { margin-block-end: 1rem; }
dialog > p { white-space: pre-line; }
