.shelf { display: flex; flex-wrap: wrap; gap: 0.4rem 0.8rem; align-items: center }
.levels { display: flex; padding: 3px; border-radius: 0.8rem; background: #f1e4c8 }
.level { display: block; flex: 1 1 auto; padding: 0.25rem 0.8rem; border-radius: 0.65rem; line-height: 1.2; text-align: center; white-space: nowrap }
.level b { display: block; font: 700 0.98rem/1.2 var(--font-heading) }
.level small { color: #66553a; font-size: 0.72rem }
.level[aria-pressed=true] { background: var(--senyera-red); color: white }
.level[aria-pressed=true] small { color: #ffe9c2 }

.pager { position: relative; display: flex; align-items: center }
.puzzle-number { display: flex; gap: 0.25rem; align-items: center; font: 700 1.05rem var(--font-heading) }
.puzzle-number label { font: inherit }
.puzzle-number input { width: 3.2rem; padding-inline: 0; background: var(--sheet); font: inherit; text-align: center }
.puzzle-number input:not([aria-invalid=true]) { border-color: var(--rope) }

/* It takes no room, so the rings don't move under a click that dismisses it. */
.refusal {
  position: absolute;
  top: calc(100% + 0.2rem);
  left: 50%;
  z-index: 3;
  width: 100%;
  padding: 0.3rem 0.6rem;
  border-radius: 0.6rem;
  translate: -50%;
  background: #fbdfd8;
  color: #8c1d10;
  font: 0.85rem/1.3 var(--font-sans);
  text-align: center;
  pointer-events: none;
}

.star { color: #b97d00 }

@media (max-width: 30rem) {
  .shelf { flex: 1; gap: 0.25rem 0.4rem; justify-content: center }
  .levels { flex-basis: 100% }
  .level { padding-inline: 0.2rem }
  .level b { font-size: 0.9rem }
}
