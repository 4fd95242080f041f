@import "stet/look";

@palette { color: #14684a; gray: warm }

:root {
  --radius: 10px;
  --pitch: #0f3d2e;
  --amber: #ffc933;
  --page: light-dark(#f5f2ea, #141614);
  --paper: light-dark(#fbf8ef, #1d211e);
  --ink: light-dark(#26302a, #e9ece6);
  --gutter: clamp(0.75rem, 2vw, 1.5rem);
}

html, body { background: var(--page) }

:root:has(:modal) { overflow: hidden }

.app > main {
  display: grid;
  grid-template-columns: minmax(0, 1fr);
  align-items: start;
  gap: var(--gutter);
  max-width: 120rem;
  margin-inline: auto;
  padding: var(--gutter);
}

@media screen and (min-width: 62rem) {
  /* The map is never wider than lets it all fit in the window. */
  .app > main { grid-template-columns: min(56%, max(30rem, 143vh - 26rem)) minmax(0, 1fr) }
}
