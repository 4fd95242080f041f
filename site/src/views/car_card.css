.car {
  container-type: inline-size;
  border: 1px solid var(--border);
  border-inline-start: 5px solid var(--car);
  border-radius: var(--radius);
  background: var(--card);
  overflow-wrap: anywhere;
  transition: box-shadow 0.15s;
  break-inside: avoid;
}

.car:hover { box-shadow: 0 3px 14px #0002 }

.car > header { display: flex; align-items: center; gap: 0.6rem; padding: 0.7rem 0.9rem 0.3rem }
hgroup { flex: 1; min-width: 0 }
hgroup h2 { margin: 0; font-size: 1.05rem; line-height: 1.25 }
hgroup p { margin: 0; color: var(--muted-foreground); font-size: 0.78rem }

.plate {
  display: grid;
  place-items: center;
  flex: none;
  width: 2.2rem;
  height: 2rem;
  border-radius: 8px;
  background: var(--car);
  color: white;
  font-size: 1.1rem;
  font-weight: 700;
  print-color-adjust: exact;
}

.legs { display: grid; gap: 0.6rem 1.2rem; padding: 0.3rem 0.9rem 0.7rem }

@container (min-width: 25rem) {
  .legs { grid-template-columns: 1fr 1fr }
}

.leg-title {
  display: flex;
  flex-wrap: wrap;
  align-items: center;
  gap: 0 0.5rem;
  margin-bottom: 0.25rem;
}

h3 {
  margin: 0;
  font-size: 0.72rem;
  font-weight: 700;
  letter-spacing: 0.09em;
  text-transform: uppercase;
}

.detour { margin-inline-start: auto; color: var(--muted-foreground); font-size: 0.75rem }

.seats { display: flex; gap: 2px; print-color-adjust: exact }

.seats span {
  width: 9px;
  height: 11px;
  border: 1.5px solid var(--car);
  border-radius: 4px 4px 2px 2px;
}

.seats .taken { background: var(--car) }

ol, ul { margin: 0; padding: 0; list-style: none }

/* The stops hang on a line, as on a bus timetable. */
ol li {
  position: relative;
  display: grid;
  grid-template-columns: 3.7rem 1fr;
  margin: 0;
  padding-block: 0.12rem;
  font-size: 0.875rem;
}

ol li::before, ol li::after { content: ""; position: absolute; box-sizing: border-box }

ol li::before {
  inset-inline-start: calc(2.85rem + 4px);
  top: 0.8rem;
  width: 2px;
  height: 100%;
  background: var(--car);
}

ol li:last-child::before { display: none }

ol li::after {
  inset-inline-start: 2.85rem;
  top: 0.45rem;
  width: 10px;
  height: 10px;
  border: 2px solid var(--car);
  border-radius: 50%;
  background: var(--card);
}

ol .driving { font-weight: 700 }
ol .driving::after { border-radius: 3px; background: var(--car) }
ol .ground { color: var(--muted-foreground) }
ol .ground::after { border-radius: 1px; background: var(--car); rotate: 45deg; scale: 0.85 }
time { color: var(--muted-foreground); font-weight: 400; font-variant-numeric: tabular-nums }
li small { color: var(--muted-foreground); font-size: 0.72rem; font-weight: 400 }

.car > footer {
  display: flex;
  flex-wrap: wrap;
  align-items: start;
  gap: 0.3rem 1rem;
  padding: 0.45rem 0.9rem;
  border-top: 1px solid var(--border);
}

details { flex: 1 1 13rem; margin: 0; padding: 0; border: 0; font-size: 0.85rem }
summary { width: fit-content; padding-block: 0.2rem; font-weight: 400 }
.shares li { display: flex; justify-content: space-between; margin: 0; padding-block: 0.1rem }
.copy { display: flex; align-items: center; gap: 0.5rem; margin-inline-start: auto }

.pinned { outline: 2px solid var(--car); outline-offset: -1px }
.pin[aria-pressed="true"] { background: var(--car); color: white }
.kept { margin: 0.3rem 0 0; font-size: 0.78rem; font-style: italic }

.passenger {
  display: inline;
  width: auto;
  text-align: start;
  text-decoration: underline dotted var(--input);
  text-underline-offset: 3px;
}

.passenger:hover { color: var(--primary-text); text-decoration: underline }

@media print {
  .copy, .car > header :global(button) { display: none }
  details::details-content { content-visibility: visible }
}
