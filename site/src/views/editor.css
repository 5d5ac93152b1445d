.editor { --gap: 0.75rem; }
h2 { overflow-wrap: anywhere; }

.question { display: grid; grid-template-columns: minmax(0, 1fr) 3.25rem auto; align-items: start; gap: 0.5rem; }
.question button { margin-top: 1.6rem; }

.traffic { display: flex; flex-wrap: wrap; align-items: end; gap: 0.5rem 1.25rem; }
.traffic input { width: 8rem; }
hr { margin: 0.25rem 0; }
