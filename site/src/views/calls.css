.calls {
  display: grid;
  grid-template-columns: repeat(auto-fill, minmax(min(24rem, 100%), 1fr));
  gap: 0 1.5rem;
  margin: 0;
  padding: 0;
  list-style: none;
  font-size: 0.875rem;
  overflow-wrap: anywhere;
}

li { margin: 0; padding-block: 0.5rem; border-top: 1px solid var(--border) }
header { display: flex; flex-wrap: wrap; align-items: center; gap: 0.25rem 0.4rem }
h3 { flex: 1 1 6rem; margin: 0; font-size: 0.95rem }

dl {
  display: grid;
  grid-template-columns: 2.7rem 1fr;
  align-items: baseline;
  gap: 0.1rem 0.6rem;
  margin: 0.25rem 0 0;
}

dt { grid-column: 1; margin: 0; color: var(--foreground); font-weight: 600 }
dt.pickup, dt.address { grid-column: 1 / -1 }

dd {
  display: grid;
  grid-column: 2;
  grid-template-columns: 2.2rem 1fr;
  align-items: baseline;
  margin: 0;
}

small, .was { color: var(--muted-foreground) }
.now span { font-weight: 600 }
