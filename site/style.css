@import "stet/look";

@palette { color: #14684a; gray: warm }

:root {
  --radius: 10px;
  --pitch: #0f3d2e;
  --amber: #ffc933;
  --page: light-dark(#f5f2ea, #141614);
  --paper: light-dark(#fbf8ef, #1d211e);
  --ink: light-dark(#26302a, #e9ece6);
  --gutter: clamp(0.75rem, 2vw, 1.5rem);
}

html, body { background: var(--page) }

/* On the right, a toast would cover the next car's Copy button. */
.toasts { --toasts-inset: auto auto 1rem 1rem }

:root:has(:modal) { overflow: hidden }

.app > main {
  display: grid;
  grid-template-columns: minmax(0, 1fr);
  align-items: start;
  gap: var(--gutter);
  max-width: 120rem;
  margin-inline: auto;
  padding: var(--gutter);
}

@media screen and (min-width: 62rem) {
  /* The map is never wider than lets it all fit in the window. */
  .app > main { grid-template-columns: min(56%, max(30rem, 143vh - 29.5rem)) minmax(0, 1fr) }
}

/* The forms in dialogs. */
dialog.editor { width: min(35rem, 100vw - 1rem); padding-bottom: 0; overflow-wrap: anywhere }
.editor form { display: grid; gap: 0.8rem; grid-template-columns: minmax(0, 1fr) }
.editor h2 { margin: 0 }
.editor fieldset { display: grid; gap: 0.6rem; min-width: 0; margin: 0; padding: 0; border: 0 }

.editor legend {
  margin-bottom: 0.4rem;
  padding: 0;
  color: var(--primary-text);
  font-size: 0.75rem;
  font-weight: 700;
  letter-spacing: 0.09em;
  text-transform: uppercase;
}

.fields { display: grid; grid-template-columns: 1fr 1fr; align-items: end; gap: 0.6rem 0.8rem }
.fields > label { min-width: 0 }
.fields input, .fields select { width: 100%; min-width: 0 }
.editor form > small { margin: 0 }
.editor .row { column-gap: 1rem }
.editor input:user-invalid { border-color: var(--destructive) }

/* The buttons, and any mistake, stay in sight while a long form scrolls. */
.ending {
  position: sticky;
  bottom: 0;
  display: grid;
  gap: 0.6rem;
  padding-block: 0.7rem 1rem;
  background: var(--popover);
}

.ending p { margin: 0 }
.ending footer { display: flex; justify-content: end; gap: 0.5rem; margin: 0 }
.ending .remove { margin-inline-end: auto }

/* A cover isn't the plan until it's accepted, so the page is printed in its place. */
@media print {
  dialog.cover { display: none }
  :root:has(dialog.cover) { overflow: visible }
}
