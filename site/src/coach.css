.coach {
  display: flex;
  gap: 0.7rem;
  align-items: center;
  min-height: 4.7rem;
  padding: 0.5rem 0.8rem;
  border-radius: 0.8rem;
  background: #f5e9cf;
}

.problem { background: #fbdfd8; color: #8c1d10 }
p { flex: 1; margin: 0; line-height: 1.35 }
.hinting { background: #d8f0f6 }
button { flex: none }
.offers { display: grid; flex: none; gap: 0.25rem }
button:not(.primary) { border: 1px solid var(--rope); background: var(--sheet); color: var(--foreground) }

@media (max-width: 60rem) {
  .coach { gap: 0.5rem; min-height: 3.8rem; padding: 0.25rem 0.6rem }
  p { font-size: 0.88rem; line-height: 1.22 }
  button { min-height: 2.5rem }
  .offers button { padding-inline: 0.6rem }
}
