.editor { --gap: 0.75rem; }
h2 { overflow-wrap: anywhere; }

.traffic { display: flex; flex-wrap: wrap; align-items: end; gap: 0.5rem 1.25rem; }
.traffic input { width: 8rem; }
hr { margin: 0.25rem 0; }
