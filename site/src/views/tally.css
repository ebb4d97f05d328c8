.tally { display: flex; gap: 1.75rem; color: var(--faint); font-size: .9rem; white-space: nowrap }
b { color: var(--ink); font-size: 1.4rem; font-weight: 400 }
.wanting, .wanting b { color: var(--red) }
.met, .met b { color: var(--green) }

@media (max-width: 68rem) {
  .tally { order: 1; width: 100%; justify-content: space-between; gap: .5rem }
}

@media (max-width: 46rem) {
  .tally { font-size: .78rem; line-height: 1.15 }
  b { display: block; font-size: 1.2rem }
}
