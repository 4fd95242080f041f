.findings { display: grid; gap: 0.3rem }
p, ul { margin: 0 }
.outcome { font-size: 1.15rem }
.findings .muted, .still-waiting { font-size: 0.875rem }
.still-waiting { padding: 0; list-style: none }

h3 {
  margin: 0.7rem 0 0;
  color: var(--primary-text);
  font-size: 0.75rem;
  font-weight: 700;
  letter-spacing: 0.09em;
  text-transform: uppercase;
}
