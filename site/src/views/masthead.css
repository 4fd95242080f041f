/* The stripes are those of a mown pitch. */
.masthead {
  display: flex;
  flex-wrap: wrap;
  align-items: center;
  gap: 0.75rem 1.5rem;
  padding: 0.8rem var(--gutter);
  color: white;
  background: repeating-linear-gradient(100deg, var(--pitch) 0 90px, #124634 90px 180px);
}

hgroup { flex: 1 1 16rem; min-width: 0; overflow-wrap: anywhere }
h1 { margin: 0; font-size: 1.55rem; font-weight: 800; line-height: 1.2; color: white }
p { margin: 0 }

.club {
  display: flex;
  align-items: center;
  gap: 0.4rem;
  color: var(--amber);
  font-size: 0.75rem;
  font-weight: 700;
  letter-spacing: 0.09em;
  text-transform: uppercase;
}

.times { color: #c6dfd2; font-size: 0.875rem }

button { background: #ffffff1f; color: white }
button:hover { background: #ffffff38 }
button:focus-visible { outline-color: var(--amber) }

.scoreboard {
  display: flex;
  gap: 0;
  margin: 0;
  padding: 0.45rem 0;
  border-radius: var(--radius);
  background: #071f17;
}

.scoreboard > div { flex: auto; padding: 0 0.9rem; text-align: center }
.scoreboard > div + div { border-inline-start: 1px solid #ffffff22 }
dt { color: #a9c7b8; font-size: 0.68rem; letter-spacing: 0.09em; text-transform: uppercase }

dd {
  margin: 0;
  color: var(--amber);
  font-size: 1.2rem;
  font-weight: 700;
  font-variant-numeric: tabular-nums;
}

.short dd { color: #ff9186 }

@media (max-width: 40rem) {
  .scoreboard { flex: 1 1 100% }
  .scoreboard > div { padding: 0 0.4rem }
}

@media print {
  .masthead { print-color-adjust: exact }
  button { display: none }
}
