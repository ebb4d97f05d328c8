.margin { grid-column: 4; display: grid; padding-right: .9rem }

.note {
  margin-block: .25rem;
  padding-left: .65rem;
  border-left: 2px solid;
  border-radius: 7px 0 0 5px / 50% 0 0 40%;
  color: var(--red);
  font-size: .85rem;
  line-height: 1.25;
  overflow-wrap: anywhere;
}

.note p { text-wrap: wrap }
.untold { font-size: .93rem; font-style: italic }
.remedy { display: inline; width: auto; min-height: 0; color: var(--blue); text-decoration: underline dotted; text-underline-offset: 2px; white-space: nowrap }
.remedy:hover { text-decoration-style: solid }
.caveat { display: block; color: var(--faint); font-size: .78rem }

@media (pointer: coarse) {
  .remedy { padding-block: .3rem }
}

@media (prefers-reduced-motion: no-preference) {
  .note { animation: pencil-in .25s ease-out }
}

@keyframes pencil-in { from { opacity: 0; translate: -.4rem } }

@media screen and (max-width: 46rem) {
  .margin { grid-column: 2 / 4; padding: 0 0 0 2rem }
}
