.tray { display: grid; gap: 0.4rem }

.name {
  display: flex;
  gap: 0.6rem;
  align-items: center;
  justify-content: start;
  padding: 0.35rem 0.8rem 0.35rem 0.35rem;
  border: 1px solid var(--edge);
  border-radius: 2rem;
  background: var(--sheet);
  text-align: start;
  user-select: none;
  touch-action: none;
}

.name:enabled:hover { border-color: var(--dancer, currentColor) }
.name:disabled { opacity: 0.5 }
.name b { display: block; color: var(--dancer); font: 700 1.1rem/1.1 var(--font-heading) }
.name small { display: block; color: var(--muted-foreground); font-size: 0.78rem; line-height: 1.2 }
.name[aria-pressed=true] { border-color: var(--dancer); box-shadow: 0 0 0 4px var(--senyera-gold) }
.name[data-standing=crossed_out] :is(b, small) { text-decoration: line-through 0.1em #2e2430 }
.name[data-standing=dimmed] { opacity: 0.55; filter: grayscale(1) }
.round { display: grid; place-items: center; width: var(--portrait, 2.75rem); aspect-ratio: 1; border-radius: 50%; background: var(--paper) }
.dragged { position: fixed; z-index: 9; translate: -50% -85%; filter: drop-shadow(0 3px 4px rgb(60 40 10 / 0.4)); pointer-events: none }

.cross-out { display: flex; gap: 0.5rem; align-items: center; min-height: 2.5rem; margin: 0.4rem 0 0; padding: 0 0.6rem; border: 1px solid var(--edge); border-radius: 2rem; background: var(--sheet); white-space: nowrap; cursor: pointer; user-select: none; -webkit-tap-highlight-color: transparent }
.cross-out:has(:checked) { border-color: var(--senyera-red); background: #fbdfd8; color: #8c1d10 }

@media (max-width: 60rem) {
  .tray { --portrait: 2.2rem; display: flex; gap: 0.15rem; justify-content: center; padding: 0 0.3rem 0.2rem }
  .name { flex: 0 1 5rem; flex-direction: column; gap: 0.1rem; min-width: 0; padding: 0.2rem 0; border-color: transparent; border-radius: 0.6rem; font-size: 0.72rem; text-align: center; white-space: nowrap }
  .name b { font-size: 0.82rem }
  .name small { display: none }
  .cross-out { gap: 0; margin: 0; padding: 0 0.6rem 0 0.2rem; border: 0; font-size: 0.85rem }

  /* A clear border makes the switch itself as large as a finger. */
  .cross-out input { box-sizing: border-box; width: 44px; height: 40px; margin: 0; border: solid transparent; border-width: 10px 5px; border-radius: 15px / 20px; background-clip: padding-box }
}
