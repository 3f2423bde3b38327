h2 { margin: 0 0 0.5rem; font-size: 1.15rem }
ol { display: grid; gap: 0.3rem; margin: 0; padding: 0; list-style: none }

.memory {
  display: flex;
  gap: 0.4rem;
  align-items: center;
  margin: 0;
  padding: 0.3rem 0.4rem;
  border: 1px solid var(--edge);
  border-radius: 0.8rem;
  background: var(--sheet);
}

.speaker { flex: none }
.memory > div { flex: 1 }
cite { display: block; color: var(--dancer); font-size: 0.78rem; font-style: normal; font-weight: 700; line-height: 1.3 }
p { margin: 0; font: 1rem/1.22 var(--font-heading) }
b { color: var(--dancer); white-space: nowrap }

/* Its two words are on two lines, to leave the memory as much room as possible. */
button {
  flex: none;
  width: 2.6rem;
  height: 2.6rem;
  padding: 0;
  border: 1px solid var(--rope);
  background: transparent;
  color: var(--muted-foreground);
  font-size: 0.75rem;
  line-height: 1.1;
  white-space: normal;
}

.aside { border-style: dashed; background: #efe9de }
.aside :is(cite, p, b) { color: #625c55 }
.aside .speaker { filter: grayscale(1); opacity: 0.6 }

.verdict { flex: none; width: 1.2rem; font-size: 1.2rem }
[data-verdict=kept]:not(.aside) { background: transparent }
[data-verdict=kept] .verdict { color: #3a7724 }
[data-verdict=broken] { border-color: var(--alarm); background: #fff3ef }
[data-verdict=broken] .verdict { color: var(--alarm) }
.hinted { border-color: var(--hint); box-shadow: 0 0 0 2px var(--hint) }

/* Forced colors take away shadows, and give every border the same color. */
@media (forced-colors: active) {
  .hinted { outline: 4px solid Highlight; outline-offset: -2px }
}
