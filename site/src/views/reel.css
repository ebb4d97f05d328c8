.reel { position: relative; order: 2; width: 100%; height: 1.85rem; background: linear-gradient(var(--desk) .9rem, transparent 0) }
.reel > * { position: absolute; top: 0 }

.clip { height: .9rem; min-width: 0; min-height: 0; padding: 0; border-radius: 0; background: #8d7f68; box-shadow: inset -2px 0 #f1e9d5 }
.clip:hover { background: var(--ink) }
.clip.chosen { background: var(--blue) }
.clip.noted { background: var(--red) }
.clip.chosen.noted { background: linear-gradient(var(--blue) 50%, var(--red) 0) }

.overrun, .slot { pointer-events: none }
.overrun { right: 0; height: .9rem; background: repeating-linear-gradient(135deg, #f1e9d5cc 0 2px, transparent 2px 4px) }

.slot {
  padding: 1rem .35rem 0 0;
  border-right: 2px solid var(--ink);
  font-size: .78rem;
  line-height: 1.1;
  text-align: right;
  white-space: nowrap;
}

@media (prefers-reduced-motion: no-preference) {
  .reel > * { transition: left .25s, width .25s }
}
