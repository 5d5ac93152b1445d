.screens, .listed-on { display: grid; grid-template-columns: repeat(2, minmax(0, 1fr)); gap: 0.75rem; }
header { grid-column: 1 / -1; display: flex; flex-wrap: wrap; align-items: baseline; justify-content: space-between; }

figure { display: grid; grid-template-rows: 1fr auto; gap: 0.35rem; margin: 0; }
figcaption { display: flex; align-items: center; gap: 0.5rem; margin: 0; color: var(--muted-foreground); font-size: 0.75rem; white-space: nowrap; }
.length { font-variant-numeric: tabular-nums; }

.withheld { margin: 0; padding: 1.25rem 0.75rem; border: 1px dashed; border-radius: 6px; color: var(--muted-foreground); text-align: center; }
.over { --gauge: var(--bad); }
.over .withheld, .over .length { color: var(--bad); font-weight: 600; }
