.settings { --gap: 0.5rem; }
h3:not(:first-child) { margin-top: 0.9rem; }

.numbers { display: grid; grid-template-columns: repeat(3, minmax(0, 1fr)); align-items: end; gap: 0.75rem; }
.inserts { display: grid; grid-template-columns: 2fr 2fr 3fr auto; gap: 0.35rem 0.5rem; }
.inserts input { width: 100%; min-width: 0; }
