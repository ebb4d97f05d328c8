.fact-field { display: grid; grid-template-columns: minmax(0, 1fr); gap: .2rem }
.chip { height: auto; max-width: 100%; background: var(--secondary); font-size: .92rem; font-weight: 400; white-space: normal }
.fact-field :global(input) { flex-basis: 100% }
.not-told { color: var(--red); white-space: nowrap }
