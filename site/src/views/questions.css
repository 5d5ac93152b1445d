.question { --gap: 0.6rem; margin: 0; padding: 0.4rem 0.75rem 0.75rem; border: 1px solid var(--border); border-radius: var(--radius); background: var(--background); }
header { --gap: 0.5rem; flex-wrap: nowrap; margin-inline-end: -0.4rem; }
h3 { white-space: nowrap; }
select { width: auto; min-width: 0; }
.moves { --gap: 0; flex: none; flex-wrap: nowrap; }

.answer { display: flex; flex-wrap: wrap; align-items: end; gap: 0.5rem 0.75rem; }
.answer input { width: 3.5rem; }
.answer .name { flex: 1 1 7rem; max-width: 14rem; }
.answer .name input { width: 100%; }
.repeatable { overflow-wrap: anywhere; }
