.placement { --gap: 0.25rem 1rem; padding: 0.35rem 0.35rem 0.35rem 0.75rem; border: 1px solid var(--border); border-radius: var(--radius); background: var(--background); }
.placement label.beside input { width: 3.25rem; }
.moves { --gap: 0; }
.placement > * { align-self: center; margin-block: 0; }
