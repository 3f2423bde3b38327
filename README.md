# Joining the Sardana

A logic puzzle about a Catalan circle dance that any passerby may join. Three people open the ring,
and each newcomer parts two hands and steps in. From what the dancers remember, such as "I held the
baker's hand until the nurse arrived", you rebuild every ring and the order of arrival. Then you
watch the circle open and widen around the shopping bags.

It's a web page written in Stet. Stet's pages are experimental, and this one has been tried only in
Chromium.

    stet run --watch                    # serves it at http://127.0.0.1:8080
    stet prove && stet test             # checks it, and some tests need Chromium
    stet release                        # writes the site to site/dist

## How to play

- Choose a place and a name, in either order, or drag the name there. With a keyboard, the arrow
  keys move round the rings, an initial writes a name and Backspace rubs it out.
- Everyone faces the middle, so a dancer's left hand is clockwise.
- Names that follow from yours, just by the way that a ring grows, are pencilled in, and count
  toward the answer. A memory gets a tick or a cross as soon as your names decide it.
- A hint points out a wrong name, or else a place and the fewest memories that settle it. It gives
  the name only if you ask again.
- There are four levels, of five to eight dancers, with 9,999 numbered puzzles in each. The address
  names the puzzle, so you can send it to a friend. Your sheets are kept in the browser.

A puzzle is composed when it's opened. For eight dancers, that held the page for between a third of
a second and two seconds on the machine that it was written on.

## The rules, and how they're kept

These are proved.

- Each ring of a dance is exactly the one before with one person inserted, and nobody else changes
  order. Nobody is in a ring twice (`ring.stet`, `dance.stet`).
- The mayor is first in every ring, so a rotation is never a different answer (`ring.stet`).
- A puzzle's memories are all true of its answer, one of them is about left or right, and no other
  dance fits them all, so the mirror image doesn't (`puzzle.stet`). This is checked for every puzzle
  as it's composed, by a solver that's proved never to lose a dance that fits (`solver.stet`).
- A pencilled name, a tick and a cross each hold for every dance that has the names you wrote. A
  clash is reported only if no dance has all of your names. So a player who has made no mistake is
  never told of one, and a sheet counts as solved only if it fits no dance but the answer
  (`review.stet`).
- A hint points out a mistake exactly when there is one. A name that it gives is right, and follows
  from your names and the memories that it points to (`hint.stet`).

These are only tested.

- That the code for each memory means what its sentence says, and that a place is looked up in the
  right ring. The proofs take both as given. The memories are compared with a plain model that
  shares none of their code (`plain.tests`). For 40 puzzles of five or six people, that model also
  tries every dance, and finds just the answer.
- That the setter always gets a puzzle past the check. If it didn't, the page would report an error
  and wouldn't show an unfair puzzle.
- That a puzzle can be solved by putting together no more than one, two or three memories at a
  time, depending on its level, and that a hint is always there and uses the fewest.
- That pencilled names, ticks, crosses and clashes do appear when they should, that the right names
  are marked in a clash, and that the right answer is accepted.
- All that's drawn, including the replay, and the controls, undo, links and saving.

The music is tested only for not breaking the page. Nobody has listened to it.

## The code

It's all in site/src.

| Part | Files |
|-|-|
| The rules | `dancer`, `ring`, `dance`, `memory`, `place`, `sheet` |
| Solving and setting | `solver`, `deduction`, `puzzle`, `setter`, `review`, `hint` |
| The state | `game`, `progress`, `keys` |
| The puzzle's views | `app`, `board`, `layout`, `tray`, `memories`, `wording`, `coach`, `shelf`, `toolbar`, `guide` |
| The replay | `finale`, `choreography`, `scene`, `square`, `portrait`, `bags`, `music` |

Links and saved sheets name a puzzle by its level and number. So a change to the setter's choices
gives them different puzzles, and a test in `setter.tests` watches for that.

The page uses Stet's look, icons, tabs, shortcuts, extra/undo and the dragging from extra/sortable.
It leaves out the sortable list itself, since the order of arrival has blanks and is filled in like
any other place. It has no dialog or toast, because Start over can be undone and the rules and
messages are better kept beside the rings. Its colors are always light.
