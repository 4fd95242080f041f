.stack { --gap: 0.75rem }
h2, p { margin: 0 }
p { font-size: 0.875rem }
.list:empty { display: none }

.tally {
  display: inline-flex;
  align-items: center;
  gap: 3px;
  width: 11.5rem;
  max-width: 32vw;
  text-align: start;
}

.count { min-width: 1.4rem; font-variant-numeric: tabular-nums }
.tally i { width: 0.9rem; height: 0.9rem; border-radius: 3px; background: var(--primary) }
.tally .today { background: var(--amber); box-shadow: inset 0 0 0 1.5px #a87900 }
