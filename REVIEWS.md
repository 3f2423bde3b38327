# Reviews

## 2027-01-09, at f50ea6c

Two bugs, both small. No puzzle, pencilled name, tick or hint was found to be wrong, and nothing was
found wrong with Set aside.

### Bugs

1. **With Cross out on, a drag that misses forgets the place or name that was chosen.**
   - Input: in Rehearsal No. 1, turn on Cross out and choose the first seat of the ring of four.
     Drag Núria from the names, and let go outside the rings. Click Berta, and then the second seat
     of the ring of five. (Seats are counted clockwise from the mayor.)
   - Right: the first seat stays chosen, so Berta is crossed out there, and the last click only
     chooses another seat. README.md says "The place or name that you chose first stays chosen, even
     through a drag".
   - Seen: after the drag nothing is chosen. Berta isn't crossed out in the ring of four, and the
     last click crosses her out in the ring of five. A chosen name is forgotten too. So is a place
     when the drag ends on another name, is canceled by Escape, or is made by touch. A drag that
     lands on a place keeps the choice, as it should.

2. **A saved puzzle whose number can't be read takes over No. 1's sheet, and gives it a star.** It
   takes an altered save, so it should be rare.
   - Input: solve Rehearsal No. 2. Then open No. 1, and write Berta in the first seat of the ring of
     four. In the browser's storage, under `sardana`, change the first `"number":2` to `"numbr":2`.
     Reload No. 1.
   - Right: No. 1 has just Berta, and no star. README.md says that the page "keeps what it can", and
     that a puzzle that can't be read "doesn't cost the others". That's how it goes when a puzzle's
     number is 0.
   - Seen: the notice of damage shows, but Berta's seat is unwritten. No. 1 has No. 2's seven names,
     and a star that it never earned. The next move saves that, and No. 1's own sheet is left only
     in the text under `sardana.replaced`.

### For the owner to decide

These do what README.md says, or it's silent, but each could hurt a player. All were seen.

- A save that has lost just its last character loses every sheet and star. A tab that's open when
  that happens drops its own good copy too. The old text is kept, but the page can't restore it.
- Start over doesn't ask, and a reload forgets Undo. So a slip and then a reload lose the sheet. On
  a phone, Start over is next to Redo and just above the names.
- At 390 by 800, "Your changes couldn't be saved" covers the names and Undo until it's dismissed.
  After that it doesn't return until a save has worked, however many more changes go unsaved.
- In a narrow window, setting a memory aside by the keyboard leaves the focus out of sight. Pressing
  Enter again brings that memory back, unseen.

### What was tried

All of it was on the built page in Chromium, with a mouse, keys and emulated touch. No real phone,
other browser or screen reader was tried, and nobody listened to the music.

- Random play in 177 puzzles of all four levels, for about 7,500 moves, beside a separate model that
  reads the memories' English and tries every dance. Each puzzle had one answer. The pencilled and
  dimmed names, ticks, whether there's a clash, Undo, Redo, reloads and the list's order all agreed.
  So did 2,184 hints and 129 smaller steps, with their ties. 198 of the hints brought memories back.
- Set aside from many scroll positions in seven window sizes, by quick taps, and with a hint
  showing. That a hint is in view, in eight narrow windows from 320 by 720 up. About 450 clicks and
  taps on seats whose ring widens under them.
- Two tabs on one sheet, storage that's full or blocked, altered saves, a save of 3,000 puzzles, 260
  Undos, Back and Forward, and odd links and typed numbers.
- The replay against the rings, and starting a solved puzzle over and getting it back. The five
  puzzles that are slowest to set each opened in under a second.
