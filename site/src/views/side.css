.cards { display: flex; flex-direction: column }
aside { display: grid; grid-template-columns: minmax(0, 1fr); align-content: start; gap: 1rem; scrollbar-width: thin }

@media (min-width: 68.01rem) {
  .cards { position: sticky; top: 6.5rem; max-height: calc(100dvh - 6.5rem) }
  aside { padding: 0 2px 1rem; overflow-y: auto }
}

@media (max-width: 68rem) {
  .selection {
    position: fixed;
    inset: auto 0 0;
    z-index: 4;
    gap: 0;
    max-height: 45dvh;
    overflow-y: auto;
    overscroll-behavior: contain;
    box-shadow: 0 -4px 24px #2b241c55;
  }
}
