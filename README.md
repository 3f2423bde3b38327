# Joining the Sardana

This page is a logic puzzle about the sardana, a Catalan circle dance that any passerby may join.
Three people open the ring, and each newcomer parts two hands and steps in. From what the dancers
remember, you rebuild every ring and the order of arrival. Then you watch the circle open and widen
around the shopping bags. There are four levels, of five to eight dancers, with 9,999 puzzles each.

## Run it

The page is written in Stet. Stet's pages are experimental, and this one has been tried only in
Chromium.

    stet run --watch                    # serves it at http://127.0.0.1:8080
    stet prove && stet test --scripts   # checks it, and needs Chromium and Python
    stet release                        # writes the site to site/dist

## Play it

The rings are the same circle as it grew, with Montse the mayor always at the top. Everyone faces
the middle, so a dancer's left hand is clockwise. A *place* is a seat in a ring, or a blank in the
order of arrival. To write a name, click a place and a name, in either order, or drag the name
there. The page pencils in the names that follow from yours, and ticks each memory that they bear
out.

Open http://127.0.0.1:8080/?puzzle=rehearsal-1. Rehearsal No. 1 has these four memories.

| Who | What they remember |
|-|-|
| Núria the nurse | As I stepped in, I gave my left hand to the painter. |
| Pau the painter | I held the mayor's hand until the baker arrived. |
| Ferran the fisherman | I held the painter's hand until the nurse arrived. |
| Montse the mayor | When there were four of us, I stood directly opposite the nurse. |

Count the seats clockwise from the mayor, so that the first is on her left.

1. Montse stood opposite Núria when there were four. Click the second seat of the ring of four, at
   the bottom, and then click Núria. Montse's memory gets a tick.
2. Ferran held Pau's hand until Núria came, so those two opened the dance with Montse. Write Núria
   as the 4th arrival.
3. Núria gave her left hand to Pau, so he's next clockwise from her. Write Pau in the third seat of
   the ring of four. Núria's memory gets a tick, and Pau is pencilled into the ring of three.
4. That leaves the first seat of the ring of four for Ferran, so write him there. His memory gets a
   tick, the ring of three is complete, and Berta is pencilled in as the 5th arrival.
5. Pau held Montse's hand until Berta came, so she stepped in between them. Write Berta in the last
   seat of the ring of five.

The page says "That's just how it went!", gives you a star, and plays the dance. This is the answer.

| Ring | Newcomer | Clockwise from the top |
|-|-|-|
| Three | | Montse, Ferran, Pau |
| Four | Núria | Montse, Ferran, Núria, Pau |
| Five | Berta | Montse, Ferran, Núria, Pau, Berta |

In a harder puzzle, turn on **Cross out** to note who wasn't in a place, and **Set aside** the
memories that you're done with. **Hint** shows where to look next. With a keyboard, the arrow keys
move round the rings, an initial writes a name, Backspace rubs it out, and X flips Cross out.

## What is proved, and what is only tested

A puzzle's *sheet* holds your *marks*, which are your written names and your crossings. A name is
*open* in a place if some dance that fits your marks has it there, whatever the memories say. A
*bookmark* is the puzzle that you've got to in a level.

### Proved

These are proved of the rules' functions. It's only tested that the page gives them the right
puzzle, sheet and level, and shows and saves what they return.

- **The dance.** Each ring is exactly the one before with one person inserted, and nobody else
  changes order. Nobody is in a ring twice. The mayor is always first, so a rotation is never a
  different answer (`ring`, `dance`).
- **The puzzle.** Its memories are all true of its answer, one is about left or right, and no other
  dance fits them all. They speak only of people and rings that it has. Each is judged by a meaning
  that's written out separately (`puzzle`, `meaning`, `proofs/memory`).
- **The answer.** The right name for a seat is whoever stood there, and for an arrival it's whoever
  is new in that ring. A sheet is solved exactly when it has no wrong mark and every place is
  filled, in ink or in pencil (`place`, `review`).
- **Clashes.** One is reported exactly when no dance fits all your marks. The marks that it blames
  are yours, they clash by themselves, and without any one of them the rest wouldn't (`review`).
- **What's shown.** Unless there's a clash, a name is pencilled, or a memory ticked or crossed,
  exactly when every dance that fits your marks agrees on it. A name is then dimmed exactly when
  it's neither open nor crossed out, and its place has no written name. If your marks are right,
  you're never told of a mistake, and the right name is never dimmed (`review`).
- **Writing.** The sheet in play has only its puzzle's dancers and places. Writing a name lifts its
  own crossing there and no other. It adds no other name, and removes none unless it was in that
  place or is the same dancer's. A right name is never refused, and never removes another right one
  (`play`, `sheet`).
- **Crossing and rubbing out.** Crossing a name out rubs it out if it's written there, and it's
  never pencilled there. Neither that nor lifting a crossing changes another mark. Rub out removes
  just a place's written name or, if there's none, its crossings (`play`, `sheet`, `review`).
- **Hints.** Until a puzzle is solved there's a hint. It points out a mistake exactly when there is
  one, and a wrong name before a crossing. Otherwise it has the right name for an empty place, which
  follows from your marks and at most one, two or three memories, depending on the level. No fewer
  of those that aren't set aside would settle any place. It takes one that's set aside only if the
  others aren't enough, and then as few as it can from the whole list (`hint`, `setter`).
- **Smaller steps.** One is found exactly when a memory that isn't set aside rules an open name out
  of a place. It crosses out just the open names that its memory rules out there, and no other such
  memory and place would leave fewer. If your marks are right, it never crosses out the right name
  (`elimination`, `play`).
- **Setting aside.** The hint that's showing never points to a memory that's set aside, and brings
  back just those that it points to. Set aside and Bring back move just their own memory, and put
  the hint away. The list has each memory once, with those set aside last, and each part in the
  puzzle's order (`desk`).
- **Progress.** A change keeps its new sheet and any star, and leaves every other sheet and star as
  it was. Turning to another puzzle loses none. Marking a puzzle, or going back to a bookmark, never
  moves a bookmark. A puzzle's name in a link reads back as its level and number (`progress`,
  `working_copy`, `puzzle_id`).
- **Other tabs.** A tab takes in each sheet and bookmark that another has changed, and keeps the
  rest of its own. It keeps every star that it could read in that save or has yet to save, and makes
  none up (`working_copy`).
- **No crashes.** Checking your marks, or finding a hint or a smaller step, always finishes and
  never crashes.

Every puzzle is checked as it's composed, for one answer, a memory of left or right, and a way to
deduce it a few memories at a time. It's proved that those checks are enough. That the setter always
passes them is only tested, on a sample by the tests, and on all 39,996 by hand as native code. If
it didn't, the page would report an error instead of showing an unfair puzzle.

### Only tested

- A plain model, which shares no code with the rules, checks the memories, the answers of 40
  puzzles, the reviews, and how ties between hints are broken (`plain.tests`). Other tests read back
  the memories' English, and check which mistake or clash is pointed out, which hints offer a
  smaller step, and which names suit a puzzle.
- A number goes on giving the same puzzle, for the 294 that are pinned in `numbered.tests`. The
  setter's shortcut agrees with a full search (`rivals.tests`).
- A save reads back as it was, even one from before there were crossings, and damage to one part is
  reported and costs no other (`salvage.tests`). Work outlasts full storage and other tabs
  (`saving.tests`).
- Page tests cover everything that's drawn, and the controls. That includes what stays chosen
  (`choice.tests`), setting aside (`desk.tests`), double presses, Undo, links and typed numbers.
- Phones, touch and forced colors are emulated in Chromium (`phone.tests`, `board.tests`,
  `test/forced-colors`). No real phone or screen reader has been tried, and nobody has listened to
  the music.
- Two scripts bound the work of composing the largest puzzles, and of reviewing the fullest sheet
  (`test/composing-work`, `test/reviewing-work`).

## The finer rules

These add to the rules above.

### Choosing and marking

- While Cross out is on, each way of writing a name crosses it out instead, or lifts its crossing.
  The switch is off whenever a puzzle opens.
- With it on, whatever you chose first stays chosen through any crossing, drag or rubbing out,
  unless that solves the puzzle. A drag or a rubbing out then chooses nothing itself, and Escape
  during a drag cancels just the drag.
- With it on or off, a press that never leaves its name is a click. A hint chooses its place, and
  Escape, Start over and taking a hint each drop the choice.
- Choosing a place strikes through the names that are crossed out there. Those, and the dimmed ones,
  can still be chosen.
- An empty place shows its crossed-out initials. A filled place has a small × instead, and so does
  a seat that has no room for them.
- One clash is marked at a time. It blames a written name rather than a crossing, where either would
  do.
- Start over doesn't ask first, since it can be undone, and it keeps the star. Undo is forgotten at
  a reload, in another puzzle, or when another tab changes the sheet.

### Hints and memories

- A hint points out the earliest wrong name, or else the earliest wrong crossing, or else a place
  and its memories. It gives the name only if you ask again, and writes it even with Cross out on.
- If a hint needs a memory that's set aside, it's the hint that you'd have had with none set aside,
  and it says that it has brought some back.
- A hint of two or three memories also offers a smaller step, if there is one. Ties go to the memory
  that's listed first, then the smaller ring, then its arrival, then its seats clockwise. "Cross
  them out" is one change.
- For half a second after a click or a tap on Hint or Smaller step, another does nothing if it's
  where the button was, or within 20 pixels of the first. Keys always count, and so does every quick
  tap on Set aside.
- A memory that's set aside is greyed, but still gets its tick or cross, and can still object. Its
  button keeps the focus, and the page scrolls after it only for a key on a wide screen.
- Setting aside leaves the sheet and the choice alone, and isn't saved or undone. The memories all
  come back at a reload, in another puzzle, or at Start over, even if that's undone.

### Puzzles and bookmarks

- A level limits how hard its puzzles are, but not how easy.
- The address names the puzzle, so you can send it to a friend. The browser's Back and Forward count
  as links.
- A bookmark moves only when you turn by Previous, Next, Another dance or a typed number. Marking a
  linked puzzle saves its sheet and star, and makes it the bookmark only if that level had none.
- Choosing a level goes to its bookmark, or to No. 1. An address with no puzzle opens the bookmark
  that you last turned to, went back to or marked.
- Away from the bookmark, a button such as "Back to No. 12" returns to it, and replaces Another
  dance once the puzzle is solved.
- You can type over the puzzle's number. Enter opens a whole number from 1 to 9999, and refuses
  anything else. Escape, or leaving the field, cancels. Keys pressed there never change the sheet.

### Saving

- Sheets, stars and bookmarks are kept in the browser. If they can't be saved, the page says so and
  play goes on. They wait in their tab until the next change that has room saves them all. If
  another tab first saves the same sheet, or moves the same bookmark, that tab wins.
- If all or part of a save can't be read, the page keeps what it can. It drops a mark that isn't for
  its puzzle, the crossing of a name that's written in the same place, and a puzzle or a bookmark
  with no readable level or number. A save that isn't JSON, or has no list of puzzles, is a fresh
  start.
- A notice of that damage stays until it's dismissed, and doesn't return once the page has saved
  again. The old text is kept under `sardana.replaced`, or `sardana.unread` if none could be read,
  unless marks that weren't for their puzzle were all that was wrong.

### Screens and screen readers

- On a narrow screen, one ring is drawn wider than the rest. A tap on a ring widens it, and so does
  a hint or a name that's written there. Undo and the switch stay beside the names.
- If that screen is at least 720 pixels high, the rings and the hint's message stay in view too, and
  a hint or a smaller step scrolls to its first memory.
- At 390 by 800, the wide ring's seats, the switch and each memory's button are at least 40 pixels
  each way. That ring's names and initials, and the guides to left and right, are at least 12.
- A ring's number moves to the mayor's other side while a chosen seat's "L" would hide it.
- With reduced motion, the dance waits for Play.
- The page's colors are light, unless the browser forces its own. Whatever is outlined, struck
  through, dimmed, pencilled, chosen or set aside then still looks different. The rings keep their
  colors, and so does an arrival that's chosen or outlined.
- A screen reader is told a hint's place and the speakers of its memories. Each of those memories
  says that it's part of the hint, for as long as it is.

## Limits

- **Speed.** A puzzle is composed as it opens. For eight dancers, that held the page for up to two
  seconds on the machine that it was written on. A move on the fullest sheet took under a fifth of a
  second there.
- **Puzzles.** Some Rehearsal puzzles repeat.
- **Saving.** A save that's cut short loses every sheet and star, and what's lost to damage can go
  from an open tab too. The "couldn't be saved" notice covers a phone's names, and once dismissed it
  stays away until a save has worked.
- **Screens.** Star counts on a very narrow phone, or a large font, can make the page scroll
  sideways. In a narrow window, the keyboard's focus can be out of sight.

## The code

It's all in site/src, apart from the three scripts in test.

| Part | Files |
|-|-|
| The rules | `dancer`, `ring`, `dance`, `memory`, `meaning`, `place`, `mark`, `sheet` |
| Solving and setting | `solver`, `deduction`, `puzzle`, `setter`, `rivals`, `review`, `hint`, `elimination` |
| The longer proofs | `proofs/ring`, `proofs/memory`, `proofs/solver`, `proofs/deduction` |
| The puzzle in play | `game`, which holds a `play`, a `choice` and a `desk` |
| What the player does | `moves`, `hinting`, `navigation`, `address`, `keys`, `double_press` |
| Saving | `puzzle_id`, `progress`, `salvage`, `working_copy`, `saving` |
| The puzzle's views | `app`, `board`, `arrivals`, `tray`, `memories`, `coach`, `shelf`, `toolbar`, `guide` |
| What the views go by | `screen`, `layout`, `shown_place`, `wording` |
| The replay | `finale`, `choreography`, `scene`, `square`, `portrait`, `bags`, `music` |
| What the tests share | `helpers.tests`, `playing.tests`, `pointer.tests`, `plain.tests` |

Links and saves name a puzzle by its level and number, so a change to the setter's choices would
give them different puzzles.

The page uses Stet's look, icons, tabs, shortcuts, extra/undo and the dragging from extra/sortable.
It leaves out the sortable list itself, since the order of arrival has blanks, and the memories keep
a fixed order. It has no dialog or toast, because Start over can be undone, and on a phone a toast
would cover the names or the rings. It leaves out extra/zoomable, since zooming in on one ring would
put the others out of sight.
