.desk { min-width: 0 }

/* The bar stays in sight, so that Replan is at hand from any car. */
.bar {
  position: sticky;
  top: 0;
  z-index: 5;
  display: flex;
  flex-wrap: wrap;
  align-items: center;
  gap: 0.4rem;
  margin: -0.6rem -3px 0;
  padding: 0.6rem 3px;
  background: var(--page);
}

.actions { display: flex; align-items: center; gap: 0.25rem; margin-inline-start: auto }
.panel { margin: 0; padding: 0 }

@media print {
  .bar { display: none }
}
