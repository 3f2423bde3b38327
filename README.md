# Joining the Sardana

A logic puzzle about a Catalan circle dance that any passerby may join. Three people open the ring,
and each newcomer parts two hands and steps in. From what the dancers remember, such as "I held the
baker's hand until the nurse arrived", you rebuild every ring and the order of arrival. Then you
watch the circle open and widen around the shopping bags.

It's a web page written in Stet. Stet's pages are experimental, and this one has been tried only in
Chromium.

    stet run --watch                    # serves it at http://127.0.0.1:8080
    stet prove && stet test --scripts   # checks it, and needs Chromium and Python
    stet release                        # writes the site to site/dist

## How to play

- Choose a place and a name, in either order, or drag the name there. With a keyboard, the arrow
  keys move round the rings, an initial writes a name and Backspace rubs it out.
- Everyone faces the middle, so a dancer's left hand is clockwise.
- While the Cross out switch is on, each way of writing a name crosses it out in that place instead,
  or lifts its crossing. X flips the switch, which is off whenever a puzzle opens. The place or name
  that you chose first stays chosen through any drag, however it ends, and through Rub out,
  Backspace or Delete, unless they solve the puzzle. They choose nothing themselves, and Escape
  during a drag cancels just the drag. A press that never leaves its name is a click.
- Writing a name lifts its own crossing in that place, and crossing out a written name rubs it out.
  Rub out removes a place's written name or, if there's none, all its crossings.
- Your *marks* are your written names and your crossings. Names that follow from them, just by the
  way that a ring grows, are pencilled in, and count toward the answer. A memory gets a tick or a
  cross as soon as your marks decide it.
- One clash is marked at a time, with just the marks that it needs. It blames a written name rather
  than a crossing, where either would do.
- An empty place shows its crossed-out initials. A filled place has a small × instead, and so does
  a seat in a phone's narrow ring that has no room for them.
- A name is *open* in a place if some dance that fits your marks has it there, whatever the memories
  say. When you choose a place, the names that you've crossed out there are struck through. If it
  has no written name and there's no clash, the others that aren't open are dimmed. Both can still
  be chosen.
- Start over doesn't ask first, since it can be undone. Undo is forgotten at a reload, at a turn to
  another puzzle, or when another tab changes the sheet. The star is kept.
- "Set aside" moves a memory to the end of the list and greys it, and "Bring back" returns it. Each
  part of the list keeps the puzzle's order. A memory that's set aside still gets its tick or its
  cross, and can still object. Either button puts away any hint that's showing, and leaves chosen
  whatever was.
- That button keeps the focus as its memory moves. The page doesn't scroll after it, except on a
  wide screen when it was pressed by a key. Quick taps in one spot each count, so a double tap sets
  two memories aside.
- Setting aside isn't saved, Undo and Redo ignore it, and it doesn't count as writing in a puzzle,
  so Start over stays disabled while the sheet is blank. Every memory comes back at Start over, even
  if that's undone, and at a reload or in another puzzle. Another tab's change brings none back.
- A hint points out the earliest wrong name, or else the earliest wrong crossing, or else a place
  and the fewest memories that settle it, of those that aren't set aside. It gives the name only if
  you ask again, and then writes it whether the switch is on or off.
- A screen reader is also told a hint's place, as that place's label has it, and the speaker of each
  of its memories. Each of those says that it's part of the hint, for as long as it is.
- For half a second after a click or a tap on Hint or Smaller step, another in that spot does
  nothing, whatever is there by then. The spot is where the button was, and anywhere within 20
  pixels of the first press. Keys always count.
- A hint takes at most one, two or three memories, depending on the level. If so few can't settle a
  place without one that's set aside, you get the hint that you'd have had with none set aside. It
  brings back just the memories that it outlines, and says so.
- A hint of two or three memories also offers a smaller step, if any one memory that isn't set aside
  rules an open name out of a place. That's the memory and place that leave the fewest names open
  there. Ties go to the memory that's listed first, then the smaller ring, then its arrival, then
  its seats clockwise. "Cross them out" crosses out just the open names that it rules out there, as
  one change.
- On a narrow screen, the ring that you're working on is drawn wider than the rest. A tap anywhere
  on a ring widens it, and so does a hint or a name that's written there. At 390 by 800, its seats,
  the switch and each memory's button are at least 40 pixels each way, and its names, its initials
  and the guides to left and right at least 12. Undo and the switch stay beside the names. If the
  screen is at least 720 pixels high, the rings and the hint's message stay in view too, and a hint
  or a smaller step scrolls to the first memory that it outlines.
- In forced colors, light or dark, whatever is outlined, struck through, dimmed, pencilled, chosen
  or set aside still looks different. The rings keep their own colors, and so does an arrival while
  it's chosen or outlined.
- A ring's number moves to the mayor's other side while the "L" of a chosen seat would hide it.
- There are four levels, of five to eight dancers, with 9,999 numbered puzzles in each. A level has
  a most difficulty, and no least. The address names the puzzle, so you can send it to a friend.
- You have a place in each level, which moves only when you turn by Previous, Next, Another dance
  or a typed number. Writing in a linked puzzle saves its sheet and star, and sets your place only
  if you have none in that level. While another puzzle is open, a button such as "Back to No. 12"
  returns to your place, and once that puzzle is solved it's offered instead of Another dance. The
  browser's Back and Forward count as links.
- You can type over the puzzle's number. Enter opens a whole number from 1 to 9999, and refuses
  anything else. Escape, or leaving the field, cancels. Keys pressed there never change the sheet.
- Choosing another level goes to your place there, which is No. 1 if you had none. An address with
  no puzzle opens the place that you last turned to, went back to or wrote in.
- Your sheets are kept in the browser, with their crossings, and crossing out counts as writing in
  a puzzle. If a sheet can't be saved, the page says so and play goes on. What's unsaved waits in
  its tab, even after you turn away, and your next change that has room saves it all, beside
  whatever other tabs have saved. If another tab saves a change to the same sheet first, or moves
  your place in the same level, that tab wins. A star is kept either way.
- If all or part of a save can't be read, the page keeps what it can, and says so until that's
  dismissed. A name or a crossing that isn't for its puzzle counts as unreadable, and so does the
  crossing of a name that's written in the same place. A puzzle or a place whose level or number
  is missing or unreadable is dropped, and costs no other. The notice doesn't return once the page
  has saved again. The browser keeps the old text under `sardana.replaced`, or `sardana.unread` if
  none could be read, unless stray marks were all that was wrong with it.

A puzzle is composed when it's opened. For eight dancers, that held the page for between a third of
a second and two seconds on the machine that it was written on, even for the hardest to set. A
move on the fullest sheet, with 224 crossings, took under a fifth of a second.

## Limits

- Star counts on a very narrow phone, or a large font, can make the page scroll sideways.
- In a narrow window, the keyboard's focus can be out of sight.
- The "couldn't be saved" notice covers a phone's names, and once dismissed stays away until a save
  has worked.
- A save that's cut short loses every sheet and star.
- Some Rehearsal puzzles repeat.

## The rules, and how they're kept

These are proved of the rules' functions. It's only tested that the page gives them the right
puzzle, sheet and level, shows what they return, and reads and writes the save.

- Each ring of a dance is exactly the one before with one person inserted, and nobody else changes
  order. Nobody is in a ring twice (`ring.stet`, `dance.stet`).
- The mayor is first in every ring, so a rotation is never a different answer (`ring.stet`).
- A puzzle's memories are all true of its answer, one of them is about left or right, and no other
  dance fits them all, so the mirror image doesn't. They speak only of people and rings that the
  puzzle has (`puzzle.stet`).
- Each memory is judged by its meaning, which is written out separately in `meaning.stet`. The right
  name for a seat is whoever stood there in that ring. For an arrival, it's whoever is in that ring
  and wasn't in the one before (`proofs/memory.stet`, `place.stet`).
- The right answer is always accepted, and nothing else is. A sheet is solved exactly when it has no
  wrong mark and every place is filled, in ink or in pencil (`review.stet`).
- A clash is reported exactly when no dance fits all of your marks. The marks that it blames are
  yours, they clash by themselves, and without any one of them the others wouldn't. If there are
  several clashes, just one is marked (`review.stet`).
- Unless there's a clash, a name is pencilled, or a memory ticked or crossed, exactly when every
  dance that fits your marks agrees on it. A player who has made no mistake is never told of one
  (`review.stet`).
- A name is never written or pencilled in a place where it stands crossed out (`sheet.stet`,
  `review.stet`).
- A name is dimmed exactly when it isn't open or crossed out, its place has no written name, and
  there's no clash. If all your marks are right, the right name is never dimmed (`review.stet`).
- Until a puzzle is solved there's a hint, whatever you've marked or set aside. It points out a
  mistake exactly when there is one, and a wrong name before any crossing (`hint.stet`,
  `setter.stet`).
- Any other hint gives the right name for an empty place. That name follows from your marks and the
  hint's memories, which are at most one, two or three, depending on the level. No fewer of the
  memories that aren't set aside would settle any place. Which it takes when several choices are as
  few is only tested (`hint.stet`).
- A hint takes a memory that's set aside only if the others can't settle a place within the level's
  limit. It then takes as few as it can from the whole list (`hint.stet`).
- The search for a smaller step finds one exactly when a memory that isn't set aside rules an open
  name out of a place. The step uses such a memory, and crosses out just the open names that it
  rules out there. No other such memory and place would leave fewer names open. If all your marks
  are right, it never crosses out the right name. Which hints offer the step is only tested
  (`elimination.stet`, `play.stet`).
- The hint that's showing never points to a memory that's set aside. Giving a hint brings back just
  the memories that it points to. Set aside and Bring back each move just their own memory, and put
  the hint away. The list has every memory once, with those that are set aside last, and each part
  in the puzzle's order (`desk.stet`).
- Checking your marks, or finding a hint or a smaller step, always finishes and never crashes.
- The sheet that's in play has only its own puzzle's dancers and places, and a right name is never
  refused. That a saved sheet keeps all its other marks when a stray one is dropped is only tested
  (`play.stet`, `place.stet`).
- Writing a name adds no other, and removes none unless it was in that place or is the same
  dancer's. Writing a right name never removes another right one, so the whole answer can be
  written down (`play.stet`, `sheet.stet`).
- Writing a name lifts its own crossing in that place, and no other. Crossing a name out rubs it out
  if it's written there, and changes no other mark, and nor does lifting a crossing. Rub out removes
  a place's written name or, if there's none, its crossings, and nothing else (`play.stet`).
- A change to a puzzle keeps its new sheet and any star that it has earned, and leaves every other
  sheet and star as it was. Turning to another puzzle loses none. A puzzle's name in a link reads
  back as its level and number (`progress.stet`, `working_copy.stet`).
- Writing in a puzzle, or going back to a place, never moves your place in any level. If you had
  none in that level, the puzzle becomes your place. It becomes the one that opens next time only if
  it's your place (`progress.stet`, `working_copy.stet`).
- When a tab takes in another's save, it takes each sheet and place that the other changed, and
  keeps the rest of its own, saved or not. It keeps every star that's in that save or is waiting to
  be saved, and makes none up (`working_copy.stet`). This goes by what could be read of the save, so
  a sheet or a star that's lost to damage can go from an open tab too.

These are checked for every puzzle as it's composed: that it has one answer and a memory of left or
right, and that it can be deduced a few memories at a time. The proofs above show that those checks
are enough. That the setter always gets past them is only tested: on a sample by the tests, and on
all 39,996 by hand, as native code. If it didn't, the page would report an error and wouldn't show
an unfair puzzle.

These are only tested.

- That the English of each memory says what `meaning.stet` does. The sentences are read back, and
  the memories are compared with a plain model that shares none of their code (`plain.tests`). So
  are reviews. For 40 puzzles of five or six people, that model tries every dance, and finds just
  the answer.
- Which smaller step wins a tie, against that same model, and which hints offer one
  (`elimination.tests`). That the earliest of several wrong names or crossings is the one that's
  pointed out (`hint.tests`). That a clash blames no crossing in a place that has a written name
  (`review.tests`), and that finding one on the fullest sheet is quick (`test/reviewing-work`).
- Which memories a hint takes when several choices are as few, against the plain model
  (`hint.tests`). That setting a memory aside changes no mark, pencilled or dimmed name, tick, cross
  or star, and isn't saved or undone. When the memories come back, and that the button keeps the
  focus (`desk.tests`).
- That a number goes on giving the same puzzle. The memories and rings of 294 are pinned: the first
  200, 60, 20 and 10 of the four levels, and the last of each (`numbered.tests`). The setter's
  shortcut is compared with a search that tries every choice of memories (`rivals.tests`), and its
  work is bounded for 25 of the largest puzzles (`test/composing-work`).
- That the names which suit a puzzle are just its own cast in its own places (`place.tests`).
- That a save is read back as it was, even one from before there were crossings, and that a name, a
  crossing, a puzzle or a bookmark that can't be read doesn't cost the others (`salvage.tests`). A
  save that isn't JSON, or has no list of puzzles, is a fresh start. That damage is reported just
  when something was lost. That a puzzle whose level or number can't be read never gives its sheet
  or star to another.
- That a tab takes in the newest save before each change, and stores all its work once there's room
  (`saving.tests`). That a link never counts as a turn, and which numbers can be typed
  (`shelf.tests`, `progress.stet`).
- The sizes on a phone, and what's in view there, in Chromium at 390 by 800 with an emulated touch
  screen (`board.tests`, `phone.tests`). No real phone has been tried. That no "L" or "R" touches a
  ring's number (`layout.tests`).
- That the page gives the rules the right puzzle, sheet and level, and shows and saves what they
  return, without writing over another tab's names (`game.stet`).
- That a screen reader is told of just what a hint outlines (`hint.tests`). No real one has been
  tried.
- That with Cross out on, dragging and rubbing out never change what's chosen (`choice.tests`).
- That a double click or tap on Hint or Smaller step does just what a single one does, in four
  layouts (`double_press.tests`).
- That outlines, crossings and the other looks show in forced colors, by comparing pictures from
  Chromium, which only emulates them (`test/forced-colors`).
- All that's drawn, including the replay, and the controls, undo, the address and the browser's
  storage. The switch, and what crossing out shows, are in `crossing.tests`.

The music is tested only for not breaking the page. Nobody has listened to it.

## The code

It's all in site/src, apart from three scripts in test.

| Part | Files |
|-|-|
| The rules | `dancer`, `ring`, `dance`, `memory`, `meaning`, `place`, `mark`, `sheet` |
| Solving and setting | `solver`, `deduction`, `puzzle`, `setter`, `rivals`, `review`, `hint`, `elimination` |
| The longer proofs | `proofs/ring`, `proofs/memory`, `proofs/solver`, `proofs/deduction` |
| The state | `game`, `play`, `desk`, `progress`, `working_copy`, `saving`, `keys`, `double_press` |
| The puzzle's views | `app`, `board`, `layout`, `tray`, `memories`, `wording`, `coach`, `shelf`, `toolbar`, `guide` |
| The replay | `finale`, `choreography`, `scene`, `square`, `portrait`, `bags`, `music` |

Links and saved sheets name a puzzle by its level and number. So a change to the setter's choices
gives them different puzzles, and `numbered.tests` watches for that.

The page uses Stet's look, icons, tabs, shortcuts, extra/undo and the dragging from extra/sortable.
It leaves out the sortable list itself, since the order of arrival has blanks and is filled in like
any other place, and the memories keep a fixed order. It has no dialog or toast, because Start over
can be undone, and on a phone a toast would cover the names or the rings. It leaves out
extra/zoomable, since zooming in on one ring would put the others out of sight. Its colors are
always light, unless the browser forces its own.
