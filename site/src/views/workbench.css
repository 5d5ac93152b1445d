.tabs { flex: none; margin: 0; padding-inline: 1.25rem; }
.panel { flex: 1; min-height: 0; margin: 0; padding: 1rem 1.25rem 1.5rem; overflow-y: auto; }

@media (width < 760px) {
  .tabs { justify-content: space-between; gap: 0.5rem; padding-inline: 0.75rem; }
  .panel { padding-inline: 0.75rem; }
}
