.cost { display: grid; gap: .5rem }
.harmless { color: var(--green) }
.harmful { color: var(--red) }
