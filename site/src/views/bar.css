.bar {
  position: sticky;
  top: 0;
  z-index: 3;
  display: flex;
  flex-wrap: wrap;
  align-items: center;
  gap: .3rem 2.5rem;
  padding: .5rem max(1.5rem, 50vw - 42rem) .3rem;
  border-bottom: 1px solid #c9bb9e;
  background: #f1e9d5;
}

.masthead { font-size: 1.2rem; font-style: italic }
.buttons { display: flex; margin-left: auto }

@media (max-width: 46rem) {
  .bar { gap: .2rem 0; padding: 0 .9rem .2rem }
  .masthead { font-size: 1.05rem }
}

/* A window this short has no room to spare for it. */
@media (max-height: 30rem) {
  .bar { position: static }
}
