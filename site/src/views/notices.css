p { margin: 0 }

.sample {
  padding: 0.4rem var(--gutter);
  background: var(--amber);
  color: #26302a;
  font-size: 0.85rem;
}

.link { color: inherit; font-weight: 700 }
