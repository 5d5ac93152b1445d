.journeys { --background: var(--card); }

.service { display: grid; justify-items: start; }
.service button { height: auto; text-align: start; white-space: normal; overflow-wrap: anywhere; }

.summary { display: flex; flex: 1 1 20rem; flex-wrap: wrap; align-items: center; gap: 0.5rem 1.25rem; }

.timing { display: flex; flex: 1; align-items: center; gap: 0.5rem; min-width: 14rem; }
.bars { display: grid; flex: 1; grid-template-columns: auto 1fr 2.1rem; align-items: center; gap: 0 0.35rem; font-size: 0.72rem; }
abbr { color: var(--muted-foreground); text-decoration: none; text-transform: uppercase; }
.seconds { font-variant-numeric: tabular-nums; text-align: end; white-space: nowrap; }
.gauge::after { content: ""; position: absolute; inset: -3px auto -3px 75%; width: 2px; background: var(--foreground); }
.verdict { width: 3.7rem; color: var(--gauge); font-size: 0.75rem; font-weight: 600; white-space: nowrap; }

.risk-safe { --gauge: var(--good); }
.risk-tight { --gauge: var(--tight); }
.risk-times_out { --gauge: var(--bad); }
