.cars {
  display: grid;
  grid-template-columns: repeat(auto-fill, minmax(min(27rem, 100%), 1fr));
  align-items: start;
  gap: 0.75rem;
}

.stack { --gap: 0.75rem }

.standing {
  display: flex;
  align-items: center;
  gap: 0.45rem;
  margin: 0;
  color: var(--primary-text);
  font-size: 0.875rem;
}

.waiting {
  scroll-margin-top: 7rem;
  padding: 0.8rem 1rem;
  border: 1px solid light-dark(#e3b23a, #7a6220);
  border-radius: var(--radius);
  background: light-dark(#fff3cf, #332b12);
  font-size: 0.875rem;
  overflow-wrap: anywhere;
}

.waiting h2 { margin: 0; font-size: 1.05rem }
.waiting p { margin: 0.15rem 0 0 }

.waiting ul {
  display: flex;
  flex-wrap: wrap;
  gap: 0.35rem 0.5rem;
  margin: 0.5rem 0 0;
  padding: 0;
  list-style: none;
}

.waiting li { margin: 0 }
.waiting .explained { flex-direction: column }
.waiting li button { background: var(--amber); color: #26302a; font-weight: 600 }

.offer {
  display: grid;
  grid-template-columns: auto 1fr;
  align-items: center;
  gap: 0.3rem 0.6rem;
  margin-top: 0.4rem;
}

.offer p { grid-column: 1 / -1 }

.reminder {
  margin: 0;
  padding: 0.3rem 0.7rem;
  border-inline-start: 4px solid var(--amber);
  font-size: 0.875rem;
}

.absentees { margin: 0; font-size: 0.875rem; overflow-wrap: anywhere }

@media print {
  .offer { display: none }
}
