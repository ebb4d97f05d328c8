ul { display: grid; gap: .25rem; margin: 0; padding: 0; list-style: none }
li { display: flex; align-items: baseline; align-items: last baseline; gap: .4rem; margin: 0 }
button { flex: initial; width: auto; min-height: 0 }
.time { flex: none; color: var(--blue) }
button:hover { text-decoration: underline }
.unknown { color: var(--faint) }
.never { color: var(--red) }

@media (pointer: coarse) {
  button { padding-block: .25rem }
}
