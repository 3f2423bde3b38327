@import "stet/look";

@palette { color: #b5301f; gray: warm }

:root {
  --font-heading: "Iowan Old Style", "Palatino Linotype", Palatino, Georgia, "Liberation Serif", serif;
  --radius: 0.6rem;
  --senyera-red: #b5301f;
  --senyera-gold: #f4bf2a;
  --paper: #fbf5e9;
  --sheet: #fffdf8;
  --edge: #e8d9bc;
  --rope: #c5a56c;
  --hint: #1fa8c9;
  --alarm: #d81e06;
  --strike: rgb(46 36 48 / 0.8);
}

/* Each dancer's clothes are dark enough to be read as text, and to carry white text. */
[data-dancer=mayor] { --dancer: #453c55; --skin: #f0c5a0; --hair: #b9b4b8 }
[data-dancer=baker] { --dancer: #9c6400; --skin: #f7d2b3; --hair: #b0592b }
[data-dancer=nurse] { --dancer: #08777f; --skin: #a9714b; --hair: #2b1d1a }
[data-dancer=painter] { --dancer: #7443b6; --skin: #e9b98f; --hair: #5a3a22 }
[data-dancer=fisherman] { --dancer: #1d5db3; --skin: #dda377; --hair: #ddd8d0 }
[data-dancer=librarian] { --dancer: #bc2a72; --skin: #f3cdaa; --hair: #33262b }
[data-dancer=tailor] { --dancer: #c2431a; --skin: #c98f63; --hair: #35292a }
[data-dancer=gardener] { --dancer: #3a7724; --skin: #edbb93; --hair: #7a4a1f }

body, .page { background: var(--paper) }
.page { min-height: 100dvh }
h2 { font-family: var(--font-heading) }

/* The four red bars on gold are the Catalan flag. */
.page::before {
  content: "";
  display: block;
  height: 9px;
  background: repeating-linear-gradient(var(--senyera-gold) 0 1px, var(--senyera-red) 1px 2px);
}

.masthead, .table { max-width: 90rem; margin-inline: auto; padding-inline: 1.5rem }
.masthead { display: flex; flex-wrap: wrap; gap: 0.5rem 1rem; align-items: center; padding-block: 0.8rem }
.masthead hgroup { flex: 1 1 19rem }
.masthead h1 { margin: 0; color: var(--senyera-red); font-size: 1.9rem; line-height: 1.1 }
.masthead p { margin: 0; color: var(--muted-foreground) }

.damage {
  display: flex;
  gap: 0.5rem;
  align-items: center;
  justify-content: center;
  margin-bottom: 0.6rem;
  padding: 0.2rem 0.6rem;
  background: #fbdfd8;
}

.damage p { margin: 0; color: #8c1d10; line-height: 1.3 }
.damage button { flex: none }

/* The names, the rings and the memories are side by side, and only the memories scroll. */
.table {
  display: grid;
  grid-template-columns: 9.5rem minmax(0, 1fr) clamp(19rem, 33%, 27rem);
  gap: 1.2rem;
  align-items: start;
  padding-block-end: 1rem;
}

.cast, .stage, .coach { position: sticky; top: 0.5rem }
.cast { z-index: 2 }
.stage { width: min(100%, max(24rem, 100dvh - 9.5rem)); margin-inline: auto }
.notes { display: grid; gap: 0.7rem }
.toolbar { display: grid; margin-top: 0.6rem }
.toolbar button { justify-content: start }
.tuning .stage, .tuning .memories { opacity: 0.35 }

/* On a narrow screen they're in one column, and the names stay along the bottom. */
@media (max-width: 60rem) {
  .masthead, .table { padding-inline: 0.6rem }
  .masthead { row-gap: 0.3rem; padding-block: 0.3rem }
  .masthead h1 { font-size: 1.5rem }
  .masthead p { font-size: 0.85rem; line-height: 1.2 }
  .table { display: flex; flex-direction: column; gap: 0.5rem; align-items: stretch; max-width: 44rem; padding-block-end: 0 }
  .cast { display: contents }
  .stage, .coach { position: static }
  .stage { order: -1; width: min(100%, max(22rem, 55dvh)) }
  .notes { gap: 0.4rem; order: 1 }
  .toolbar { display: flex; order: 2; justify-content: center; margin: 0 }

  /* The switch and Undo go along with the names, in a row above them. */
  .cast:has(> .tray) {
    position: sticky;
    top: auto;
    bottom: 0;
    display: flex;
    flex-wrap: wrap-reverse;
    align-items: center;
    justify-content: space-evenly;
    order: 2;
    margin-inline: -0.6rem;
    border-top: 1px solid var(--edge);
    background: var(--sheet);
  }

  .cast > .tray { width: 100% }
  .cross-out + .toolbar button { gap: 0.25rem; padding-inline: 0.3rem; font-size: 0.85rem }
  .toolbar button { min-height: 2.5rem }
}

/* On the narrowest phones, that row has no room for its icons. */
@media (max-width: 22rem) {
  .cross-out + .toolbar svg { display: none }
}

/* If there's the height for it, the rings and the coach stay in view while the memories scroll under
   them. screen.stet tests for this layout too. */
@media (max-width: 60rem) and (min-height: 45rem) {
  .table { --stage-height: calc(min(100vw - 1.2rem, 42.8rem, 48dvh) * 1.05 + 3.3rem) }

  .stage:has(> .board) {
    position: sticky;
    top: 0;
    z-index: 2;
    width: 100%;
    height: var(--stage-height);
    margin-bottom: -0.5rem;
    padding: 2px max(0px, 50% - 24dvh) 0;
    background: var(--paper);
  }

  .stage:has(> .board) + .notes .coach {
    position: sticky;
    top: var(--stage-height);
    z-index: 1;
    box-shadow: 0 -0.5rem 0 0.5rem var(--paper), 0 0 0 0.3rem var(--paper);
  }

  /* What a hint or Tab scrolls to has to clear the rings and the coach above, and the names below. */
  .coach { scroll-margin-bottom: 7rem }
  .memory, .memory button { scroll-margin-block: calc(var(--stage-height) + 6.5rem) 7.2rem }
}

/* This shows while the first puzzle is being composed. */
body:empty::before {
  content: "The band is tuning up…";
  display: block;
  padding-top: 40dvh;
  color: var(--senyera-red);
  font: italic 1.4rem var(--font-heading);
  text-align: center;
}
