.question { --gap: 0.6rem; margin: 0; padding: 0.4rem 0.75rem 0.75rem; border: 1px solid var(--border); border-radius: var(--radius); background: var(--background); }
header { --gap: 0.5rem; flex-wrap: nowrap; margin-inline-end: -0.4rem; }
h3 { white-space: nowrap; }
select { width: auto; min-width: 0; }
.moves { --gap: 0; flex: none; flex-wrap: nowrap; }

.answer { display: grid; grid-auto-flow: column; grid-template-columns: minmax(0, 14rem); grid-auto-columns: 3.1rem; align-items: end; gap: 0.5rem; }
.answer input { width: 100%; min-width: 0; }
.repeatable { overflow-wrap: anywhere; }
