# Reviews

The bugs in these two reviews have since been fixed, apart from the stars on a narrow phone, which
README.md lists among its limits.

## 2027-01-09, a second look, at f8e3fc3

Four small bugs, all in the controls or the drawing. None loses a saved sheet, and no puzzle was
found to be wrong. The code hasn't changed since the review below, so its two bugs are still open.

### Bugs

1. **On a phone, a double tap on Hint sets aside the memory that the hint points to.**
   - Input: at 390 by 800 with a touch screen, open Rehearsal No. 1. Without scrolling, tap Hint
     twice in the same spot, a tenth or a quarter of a second apart.
   - Right: the hint shows, or at most its name is written, since README.md says that it gives the
     name "if you ask again". Nothing is set aside, since the player never aimed at that button.
   - Seen: the page scrolls at the first tap, and the second presses "Set aside" on Montse's "When
     there were four of us", which the hint had just outlined. The hint is gone, and later hints
     pass over that memory. The same happened in all eight puzzles tried, from all four levels.

2. **In high contrast, a hint outlines no memory, and a crossed-out arrival isn't struck through.**
   - Input: with forced colors on, as in Windows' high contrast, open Sunday No. 2. Turn on Cross
     out, choose the 5th arrival and press P. Press Hint.
   - Right: two memories are outlined, as the message says, and the P is struck through. Otherwise
     the note says the opposite of what the player meant.
   - Seen: the message is "Read the two outlined memories together", but all six look the same. The
     arrival reads "5th P", with no line through it except while it's chosen.

3. **With Cross out on, Backspace forgets the name that was chosen.** It breaks the same rule as
   the first bug in the review below, but takes no drag.
   - Input: in Rehearsal No. 1, turn on Cross out. Click Berta, and then the first seat of the ring
     of four. Press Backspace, and click the second seat of that ring.
   - Right: Berta is crossed out in the second seat. README.md says "The place or name that you
     chose first stays chosen", and a place does stay chosen through Backspace.
   - Seen: Backspace lifts her crossing, but the first seat is then chosen in her place. The last
     click crosses nobody out.

4. **On a phone that's 320 pixels wide, two stars push the page off the screen.**
   - Input: at 320 by 720 with a touch screen, solve Rehearsal No. 1 and Sunday No. 1. Open Sunday
     No. 2.
   - Right: the page fits, as it did before the second star. It has styles for just this width.
   - Seen: it's 328 pixels wide, and scrolls sideways. "Festa major" is cut off, and the names under
     the portraits drop mostly below the screen's edge. With twelve stars in each level it's 349
     wide. At 360 it fitted with twelve in each level, but not with a hundred.

### For the owner to decide

README.md allows these, or it's silent. All were seen.

- A double click on Hint writes the answer before the hint can be read. So does a double tap, once
  the page is scrolled down. Undo takes the name back, but the player has seen it.
- A screen reader is told to "Read the two outlined memories together", but nothing in the page's
  accessibility tree says which they are.
- In a narrow window under 720 pixels high, as on a laptop that's zoomed in, Tab can put the focus
  wholly behind the names. At 900 by 650 in Festa major No. 1, that hides Hint and three Set asides.
- With the browser's font size at 24, the page is 446 pixels wide on a 390-pixel phone, and the
  names are below the screen's edge.
- Some Rehearsal puzzles repeat, with the same memories, though maybe in another order. There are
  298 such groups, and the earliest is No. 36 and No. 424.

### What was tried

All of it was on the released page in Chromium, with a mouse, keys and emulated touch. High contrast
was emulated too. No real phone, other browser or screen reader was tried.

- The page's JavaScript against native code, which is what the setter had been checked as. All 9,999
  Rehearsal puzzles, 3,000 Sunday, 500 Market day and 200 Festa major had the same memories in the
  same order. By a separate model that reads the English and tries every dance, each of those
  Rehearsal and Sunday puzzles has one answer, and a memory of left or right.
- Turning through 5,000 puzzles in one tab, which logged no error and left a heap of 5 MB.
- Double clicks and held keys, other keyboard layouts, shortcuts after the focused button is
  disabled, and the Tab order in five window sizes.
- Drags with two fingers, a canceled touch, and a key, a turn or a solution in the middle of one.
- Dark mode, reduced motion, a phone on its side, a tablet, a short laptop screen and large fonts.
- Coming back to a page whose sheet another tab had changed, and clearing the storage during play.
- The music's notes as they're scheduled, and that it stops at Pause, at "The rings" and at another
  puzzle. Still nobody has listened to it.

## 2027-01-09, at f50ea6c

Two bugs, both small. No puzzle, pencilled name, tick or hint was found to be wrong, and nothing was
found wrong with Set aside.

### Bugs

1. **With Cross out on, a drag that misses forgets the place or name that was chosen.**
   - Input: in Rehearsal No. 1, turn on Cross out and choose the first seat of the ring of four.
     Drag Núria from the names, and let go outside the rings. Click Berta, and then the second seat
     of the ring of five. (Seats are counted clockwise from the mayor.)
   - Right: the first seat stays chosen, so Berta is crossed out there, and the last click only
     chooses another seat. README.md says "The place or name that you chose first stays chosen, even
     through a drag".
   - Seen: after the drag nothing is chosen. Berta isn't crossed out in the ring of four, and the
     last click crosses her out in the ring of five. A chosen name is forgotten too. So is a place
     when the drag ends on another name, is canceled by Escape, or is made by touch. A drag that
     lands on a place keeps the choice, as it should.

2. **A saved puzzle whose number can't be read takes over No. 1's sheet, and gives it a star.** It
   takes an altered save, so it should be rare.
   - Input: solve Rehearsal No. 2. Then open No. 1, and write Berta in the first seat of the ring of
     four. In the browser's storage, under `sardana`, change the first `"number":2` to `"numbr":2`.
     Reload No. 1.
   - Right: No. 1 has just Berta, and no star. README.md says that the page "keeps what it can", and
     that a puzzle that can't be read "doesn't cost the others". That's how it goes when a puzzle's
     number is 0.
   - Seen: the notice of damage shows, but Berta's seat is unwritten. No. 1 has No. 2's seven names,
     and a star that it never earned. The next move saves that, and No. 1's own sheet is left only
     in the text under `sardana.replaced`.

### For the owner to decide

These do what README.md says, or it's silent, but each could hurt a player. All were seen.

- A save that has lost just its last character loses every sheet and star. A tab that's open when
  that happens drops its own good copy too. The old text is kept, but the page can't restore it.
- Start over doesn't ask, and a reload forgets Undo. So a slip and then a reload lose the sheet. On
  a phone, Start over is next to Redo and just above the names.
- At 390 by 800, "Your changes couldn't be saved" covers the names and Undo until it's dismissed.
  After that it doesn't return until a save has worked, however many more changes go unsaved.
- In a narrow window, setting a memory aside by the keyboard leaves the focus out of sight. Pressing
  Enter again brings that memory back, unseen.

### What was tried

All of it was on the built page in Chromium, with a mouse, keys and emulated touch. No real phone,
other browser or screen reader was tried, and nobody listened to the music.

- Random play in 177 puzzles of all four levels, for about 7,500 moves, beside a separate model that
  reads the memories' English and tries every dance. Each puzzle had one answer. The pencilled and
  dimmed names, ticks, whether there's a clash, Undo, Redo, reloads and the list's order all agreed.
  So did 2,184 hints and 129 smaller steps, with their ties. 198 of the hints brought memories back.
- Set aside from many scroll positions in seven window sizes, by quick taps, and with a hint
  showing. That a hint is in view, in eight narrow windows from 320 by 720 up. About 450 clicks and
  taps on seats whose ring widens under them.
- Two tabs on one sheet, storage that's full or blocked, altered saves, a save of 3,000 puzzles, 260
  Undos, Back and Forward, and odd links and typed numbers.
- The replay against the rings, and starting a solved puzzle over and getting it back. The five
  puzzles that are slowest to set each opened in under a second.
