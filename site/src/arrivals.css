.arrivals { display: flex; flex-wrap: wrap; gap: 0.3rem 0.4rem; align-items: center; justify-content: center }
.arrivals h2 { margin: 0 0.3rem 0 0; font-size: 1rem }

.arrival {
  position: relative;
  display: flex;
  flex: 0 1 5.7rem;
  gap: 0.3rem;
  align-items: center;
  height: 2.4rem;
  padding: 0 0.6rem;
  border: 1.5px solid var(--dancer, var(--rope));
  border-radius: 2rem;
  background: var(--dancer, var(--sheet));
  color: white;
  font: 600 1rem var(--font-heading);
}

.arrival small { color: inherit; font: 0.72rem var(--font-sans) }
.arrival:not([data-dancer]) { color: var(--muted-foreground) }
.arrival[data-mark=pencilled] { border-color: color-mix(in srgb, var(--dancer) 45%, white); background: color-mix(in srgb, var(--dancer) 7%, white); color: var(--dancer); font-style: italic; font-weight: 400 }
.arrival:hover { box-shadow: 0 0 0 4px color-mix(in srgb, var(--senyera-gold) 45%, transparent) }
.arrival[aria-pressed=true] { box-shadow: 0 0 0 4px var(--senyera-gold) }
.arrival.hinted { box-shadow: 0 0 0 4px var(--hint) }

/* Four initials go on a line. */
.initials { display: flex; flex-wrap: wrap; justify-content: center; max-width: 44px; text-decoration: none }
.initial { width: 11px; border-radius: 3px; background: linear-gradient(var(--strike) 0 0) center / 100% 1px no-repeat; color: var(--dancer); font: 600 13px/14px var(--font-sans); text-align: center }
.initial.clashing { background-color: var(--alarm); color: white }
.has-crossings { position: absolute; inset: -0.3rem auto auto -0.1rem; width: 1rem; border: 1px solid; border-radius: 50%; background: var(--sheet); color: #6b4a2f; font: 700 0.85rem/0.875rem var(--font-sans); text-align: center }

.arrival[data-mark=clashing]::after {
  content: "!";
  position: absolute;
  inset: -0.5rem -0.3rem auto auto;
  width: 1.3rem;
  border: 2px solid white;
  border-radius: 50%;
  background: var(--alarm);
  color: white;
  font: 700 0.8rem/1.05rem var(--font-sans);
  text-align: center;
}

/* It's raised to clear the initials. */
.arrival[data-mark=clashing]:not([data-dancer])::after { top: -0.9rem }

@media (max-width: 60rem) {
  .arrivals { position: relative; gap: 0.2rem; margin-top: 0.25rem }
  .arrivals h2 { position: absolute; bottom: 100%; left: 0; font-size: 0.85rem; pointer-events: none }
  .arrival { flex: 1 1 0; gap: 0.15rem; min-width: 0; max-width: 6rem; height: 2.6rem; padding: 0; font-size: 0.85rem }
  .arrival small { font-size: 0.62rem }
}

/* Forced colors take away shadows and backgrounds. What's blue or red keeps its own colors, as it
   does in the rings, and as Stet's look has it for what's chosen. */
@media (forced-colors: active) {
  .arrival.hinted, .initial.clashing { forced-color-adjust: none }
  .arrival[data-mark=pencilled] { border-style: dashed }
  .initial { display: flex; justify-content: center; background-image: none; text-decoration: line-through }

  /* A narrow space on each side takes the line past the letter, or it would pass for the bar of a B. */
  .initial::before, .initial::after { content: "\202f" }
}
