.figures { display: grid; grid-template-columns: repeat(4, auto); gap: 0.5rem 1rem; margin: 0; padding: 0.85rem 1.25rem 0.5rem; }
.figures div { display: flex; flex-direction: column-reverse; justify-content: start; }
dt { color: var(--muted-foreground); font-size: 0.75rem; font-weight: 400; }
dd { margin: 0; font-size: 1.3rem; font-weight: 700; font-variant-numeric: tabular-nums; line-height: 1.2; }
dd.bad { color: var(--bad); }

.offer { display: flex; flex-wrap: wrap; align-items: center; gap: 0.5rem 1rem; margin: 0 0 0.75rem; }
.offer span { flex: 1 1 14rem; }

.checks { display: grid; gap: 0.5rem; margin: 0; padding: 0; list-style: none; }
.checks button { display: flex; align-items: center; gap: 0.75rem; width: 100%; padding: 0.6rem 0.75rem; border: 1px solid var(--border); border-radius: var(--radius); text-align: start; }
.checks button:hover { background: var(--accent); }
.finding { display: grid; flex: 1; overflow-wrap: anywhere; }

@media (width < 760px) {
  .figures { grid-template-columns: repeat(2, auto); }
}
