.bar { grid-column: 1 / -1; display: flex; align-items: center; gap: 1rem; padding: 0.5rem 1rem; border-bottom: 1px solid var(--border); }
h1 { display: flex; align-items: center; gap: 0.6rem; margin: 0; font-size: 1.05rem; white-space: nowrap; }
h1 :global(svg) { box-sizing: content-box; padding: 0.35rem; border-radius: 7px; background: var(--lcd-ink); color: var(--lcd); }
.tools { display: flex; gap: 0.25rem; margin-left: auto; }
p { margin: 0; overflow: hidden; font-size: 0.85rem; text-overflow: ellipsis; white-space: nowrap; }

@media (width < 760px) {
  .bar { gap: 0.25rem; padding-inline: 0.75rem; }
  h1 { font-size: 0.95rem; line-height: 1.1; white-space: normal; }
}
