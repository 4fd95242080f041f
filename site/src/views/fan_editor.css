.moods { display: flex }
.moods button { flex: auto; padding-inline: 0.3rem }

.child { display: grid; grid-template-columns: 1fr 1fr auto auto; align-items: center; gap: 0.5rem }
.child > input, .child > select { width: 100%; min-width: 0 }

@media (max-width: 30rem) {
  .child { grid-template-columns: 1fr auto auto }
  .child > select { grid-area: 2 / 1 / auto / -1 }
}
