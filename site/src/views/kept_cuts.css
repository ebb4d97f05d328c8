ol { display: grid; grid-template-columns: minmax(0, 1fr); gap: .8rem; margin: 0; padding: 0; list-style: none }
li { margin: 0 }
.summary { display: flex; align-items: baseline; align-items: last baseline; gap: .4rem }
.standing { display: flex; justify-content: space-between; gap: .5rem; color: var(--faint); font-size: .85rem }
.actions { display: flex; flex-wrap: wrap; align-items: center; gap: .3rem; margin-top: .3rem }
.end { margin-left: auto }
.on-paper { color: var(--blue) }
