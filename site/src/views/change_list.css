.change-list { flex: none; grid-template-rows: auto minmax(0, 1fr) auto; gap: .5rem; box-shadow: 0 -3px 14px #2b241c44 }
h2 { overflow: hidden; font-size: 1rem; text-overflow: ellipsis; white-space: nowrap }
footer { flex-wrap: wrap }

ol { margin: 0; padding: 0; overflow-y: auto; scrollbar-width: thin; list-style: none }
li { margin: 0; padding: .1rem 0 .1rem 1rem; text-indent: -1rem; font-size: .88rem; font-variant-numeric: lining-nums }

/* The total stays in sight, however long the list is. */
li:last-child:not(:only-child) { position: sticky; bottom: 0; border-top: 1px solid var(--desk); background: var(--card); font-weight: 700 }

/* Its height is steady, or a new line would move whatever is being clicked. */
@media (min-width: 68.01rem) {
  .change-list { height: 40dvh; margin: 0 2px 1.5rem }
}

/* On a narrow screen it rises from the bottom, unless the selected line's card is there. */
@media (max-width: 68rem) {
  .change-list:not(:global(.selection) + *) { position: fixed; inset: auto 0 0; z-index: 4; max-height: 34dvh }
}
