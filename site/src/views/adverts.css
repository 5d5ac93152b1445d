.advert { --gap: 0.5rem; padding: 0.75rem; border: 1px solid var(--border); border-radius: var(--radius); }
.advert.broken { border-color: var(--bad); }
.advert code { padding: 0.2rem 0.5rem; background: var(--lcd-ink); color: var(--lcd); font-size: 1rem; }
.advert input { flex: 1; width: 0; }
.advert .badge, .repair { height: auto; white-space: normal; }

.new { display: grid; grid-template-columns: minmax(0, 1fr) auto; align-items: end; gap: 0.5rem; }
.new button { align-self: end; }
