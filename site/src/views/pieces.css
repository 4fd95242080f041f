.movable { cursor: grab; outline: none }
.movable.held { cursor: grabbing; filter: drop-shadow(0 4px 4px #0006) }
.movable:focus-visible { outline: 3px solid var(--ring); border-radius: 6px }
