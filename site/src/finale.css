.timeline { display: grid; gap: 0.4rem; margin: 0; padding: 0; list-style: none }
.timeline li { margin: 0 }

.moment {
  display: flex;
  gap: 0.6rem;
  align-items: center;
  justify-content: start;
  width: 100%;
  padding: 0.35rem;
  border: 1px solid var(--edge);
  border-radius: 2rem;
  text-align: start;
}

.moment:hover { border-color: var(--rope) }
.moment[aria-current] { background: var(--sheet); box-shadow: 0 0 0 3px var(--senyera-gold) }
.moment b { display: block; color: var(--dancer, inherit); font: 700 1.1rem/1.1 var(--font-heading) }
.moment small { display: block; color: var(--muted-foreground); font-size: 0.78rem; line-height: 1.2 }
.trio { --portrait: 1.45rem; display: flex; flex: none; flex-wrap: wrap; justify-content: center; width: 2.9rem; margin-inline-end: -0.15rem }

.controls { display: flex; flex-wrap: wrap; gap: 0.2rem; align-items: center; margin-bottom: 0.5rem }
.controls > :global([role=tablist]) { flex: 1 }
.caption { min-height: 2.6em; margin: 0.5rem 0 0; font: italic 1.15rem/1.3 var(--font-heading); text-align: center }
.finished { width: 93%; margin-inline: auto; pointer-events: none }
.finished :global(.band) { pointer-events: auto }

@media (max-width: 60rem) {
  .timeline { --portrait: 2.2rem; display: flex; gap: 0.3rem; justify-content: center }
  .timeline li { flex: 0 1 5rem; min-width: 0 }
  .moment { flex-direction: column; gap: 0.1rem; justify-content: space-between; height: 100%; padding: 0.3rem 0; border-radius: 0.6rem; text-align: center }
  .moment b { font-size: 0.82rem }
  .finished { width: 100% }
  .controls button { padding-inline: 0.4rem }
}

@media (max-width: 30rem) {
  .controls > :global([role=tablist]) { flex-basis: 100% }
  .controls { justify-content: center }
}
