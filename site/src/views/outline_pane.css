.outline { display: flex; flex-direction: column; gap: 0.25rem; min-height: 0; padding: 1rem 0.5rem 0.75rem; }
header { display: flex; align-items: baseline; justify-content: space-between; padding: 0 0.5rem 0.25rem; }
footer { display: grid; grid-template-columns: 1fr 1fr; gap: 0.4rem 0.5rem; padding: 0.5rem 0.5rem 0; }
footer small { grid-column: 1 / -1; text-align: center; }

.top { display: flex; justify-content: start; align-items: center; gap: 0.5rem; padding: 0.4rem 0.6rem; border-radius: var(--radius); font-weight: 600; }
.top:hover { background: var(--accent); }
.top[aria-pressed="true"] { background: color-mix(in srgb, var(--good) 14%, transparent); }
.tree { flex: 1; min-height: 4rem; }

.choice { display: flex; flex: 1; align-items: center; gap: 0.4rem; min-width: 0; contain: inline-size; white-space: nowrap; }
.top [role="img"], .choice [role="img"] { display: flex; flex: none; }
.name, .translation { overflow: hidden; text-overflow: ellipsis; }
.translation { flex: 1; }
.translation, .demand { color: var(--muted-foreground); font-size: 0.75rem; font-variant-numeric: tabular-nums; }

@media (width < 1100px) {
  .outline { max-height: 70dvh; }
  .tree { flex: auto; }
}
