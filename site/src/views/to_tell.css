.to-tell { display: grid; gap: 0.5rem; outline: none }
.to-tell.card { padding: 0.7rem 1rem 0.3rem }
h2 { margin: 0; font-size: 1.05rem }
.row > p { flex: 1 1 10rem; margin: 0; font-size: 0.875rem }

@media print {
  .to-tell { display: none }
}
