# Reviews

## 2027-01-08, of 8fa662b

### Bug: a crew that's holding position turns by itself, and gets stuck
- **Input.** Run `tmp/main 801`. At 1:57, send `3p`, "Otter 650, hold position". Watch from 2:00 to
  2:16, and press End.
- **Right answer.** Otter 650 stays as it stopped, facing south where Echo meets Bravo, and Petrel 77
  waits at its side. The help says that hold position "Stops at once, and waits for another call",
  and that "A readback is exactly what its crew will do". The tower's order at 2:09 then takes it
  away to the east, and everyone gets there. They did in a scratch copy where it kept still.
- **What happened.** Otter 650 reads the hold back, and shows as "holding position" until 2:03. At
  2:04, with no call, it swings west to face Petrel 77, and the two are nose to nose for good. It
  reads the 2:09 order back and never moves. The verdict is "That didn't do it".
- **How often.** Some "hold position" call brings on such a turn in three of the six mornings and 714
  of the 999. This is the only call that I found to lose because of it. When I stopped the turn in the
  scratch copy, Morning 449 became another morning, so mind rule 9.

### For the owner to decide
NOTES.md allows the first four.
1. **A call that "fits" can talk over the tower's next order.** In Morning 35 at 0:37, send `3t3`.
   The draft says "It fits", but Heron 1 takes the call too, and its late readback wipes out the call
   sign of its own order at 0:46. Some call can be mistaken like this in 152 numbered mornings, and in
   48 it can talk over the tower. Should the draft warn of it?
2. **`[` and `]` do nothing at the ends of a gap,** though the ticket has each press move the call. In
   First Light at 0:36, send `2trc` and press `[`. Only the key bar's "nudge later" says why.
3. **A win counts before its verdict shows.** Send that same call and press Esc at once, and First
   Light has its check mark.
4. **Nothing is saved, and `q` doesn't ask.** It quits even in a draft, where other letters spell the
   call, so one slip loses every check mark.
5. **Three recordings look as if they end with two pairs nose to nose.** Press End in Morning 631, 641
   or 810. The second pair, such as `4►◄5`, is "held up", since one of them is waiting to turn toward
   the real standoff. NOTES.md says that just two end nose to nose.

### What I tried
- The built program in a terminal: the README's first win, parts of the ticket's cases, odd
  arguments, odd typing on the numbered row, sizes from 1 by 1 to 250 by 70, resizing with a dialog
  open, and SIGTERM.
- About 2.9 million replays, of the six mornings and all 999: to each crew, at every second that fits,
  every hold, "continue taxi", every destination, and its own destination by each taxiway. None
  panicked, changed the past or ended with an aircraft still taxiing.
- The six mornings' hints and findings, read against their transcripts and the aircraft's positions.
- 300 runs of random keys, sent in bursts and one at a time. The screens were the same.
