.stack { --gap: 0.75rem }
h2, p { margin: 0 }
p { font-size: 0.875rem }
.list:empty { display: none }
.card :global(.wrap) { min-width: 0 }

/* A tally grows from its number, so its column isn't aligned at the end as other numbers are. */
.card :global(.numeric) { text-align: start }
.card :global(.numeric .table-sort) { flex-direction: row }
.card :global(.numeric + *) { padding-inline-start: 0 }

.tally {
  display: inline-flex;
  align-items: center;
  gap: 3px;
  width: 11.5rem;
  max-width: 32vw;
}

.count { min-width: 1.4rem; font-variant-numeric: tabular-nums }
.tally i { width: 0.9rem; height: 0.9rem; border-radius: 3px; background: var(--primary) }
.tally .today { background: var(--amber); box-shadow: inset 0 0 0 1.5px #a87900 }
