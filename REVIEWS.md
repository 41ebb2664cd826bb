# Reviews

## 2027-01-08, of 8fa662b

### Bug: a crew that's holding position turns by itself, and gets stuck
- **Input.** Run `tmp/main 801`. At 1:57, send `3p`, "Otter 650, hold position". Watch from 2:00 to
  2:16, and press End.
- **Right answer.** Otter 650 stays as it stopped, facing south where Echo meets Bravo, and Petrel 77
  waits at its side. The help says that hold position "Stops at once, and waits for another call",
  and that "A readback is exactly what its crew will do". The tower's order at 2:09 then takes it
  away to the east, and everyone gets there. They did in a scratch copy where it kept still.
- **What happened.** Otter 650 reads the hold back, and shows as "holding position" until 2:03. At
  2:04, with no call, it swings west to face Petrel 77, and the two are nose to nose for good. It
  reads the 2:09 order back and never moves. The verdict is "That didn't do it".
- **How often.** Some "hold position" call brings on such a turn in three of the six mornings and 714
  of the 999. This is the only call that I found to lose because of it. When I stopped the turn in the
  scratch copy, Morning 449 became another morning, so mind rule 9.

### For the owner to decide
NOTES.md allows the first four.
1. **A call that "fits" can talk over the tower's next order.** In Morning 35 at 0:37, send `3t3`.
   The draft says "It fits", but Heron 1 takes the call too, and its late readback wipes out the call
   sign of its own order at 0:46. Some call can be mistaken like this in 152 numbered mornings, and in
   48 it can talk over the tower. Should the draft warn of it?
2. **`[` and `]` do nothing at the ends of a gap,** though the ticket has each press move the call. In
   First Light at 0:36, send `2trc` and press `[`. Only the key bar's "nudge later" says why.
3. **A win counts before its verdict shows.** Send that same call and press Esc at once, and First
   Light has its check mark.
4. **Nothing is saved, and `q` doesn't ask.** It quits even in a draft, where other letters spell the
   call, so one slip loses every check mark.
5. **Three recordings look as if they end with two pairs nose to nose.** Press End in Morning 631, 641
   or 810. The second pair, such as `4►◄5`, is "held up", since one of them is waiting to turn toward
   the real standoff. NOTES.md says that just two end nose to nose.

### What I tried
- The built program in a terminal: the README's first win, parts of the ticket's cases, odd
  arguments, odd typing on the numbered row, sizes from 1 by 1 to 250 by 70, resizing with a dialog
  open, and SIGTERM.
- About 2.9 million replays, of the six mornings and all 999: to each crew, at every second that fits,
  every hold, "continue taxi", every destination, and its own destination by each taxiway. None
  panicked, changed the past or ended with an aircraft still taxiing.
- The six mornings' hints and findings, read against their transcripts and the aircraft's positions.
- 300 runs of random keys, sent in bursts and one at a time. The screens were the same.

## 2027-01-08, of 5d91226
The code is the same as above, so this review looked elsewhere.

### Bug: an aircraft that's taxiing at full speed is shown as "held up"
- **Input.** Run `tmp/main 840`, and step from 0:48 to 2:23, watching Otter 932's status by the map.
- **Right answer.** "taxiing". It moves a cell every 4 s from its gate to the runway, just as it
  would alone, so nothing ever holds it up.
- **What happened.** It's "held up by Petrel 4" for all 96 s, in which it moves 24 cells right behind
  that aircraft. Those are the words for one that can't move, so a player who steps by lines is told
  of a delay that never happened.
- **How often.** In 126 of the 999 recordings, and none of the six. It changes no move or verdict.

### For the owner to decide
1. **A new hold silently ends the old one,** which neither the help nor NOTES.md says. In Morning 25
   at 1:40, send `2sf`, "Otter 67, hold short of Foxtrot". It forgets to give way to Heron 4 at Bravo,
   and turns onto Bravo in front of it. In Rush Hour at 1:17, `1sf` sets Petrel 60 moving, though it
   was holding position. A "hold short" can end another hold in 31 mornings.
2. **A crew reads back a hold that it won't keep.** In Rush Hour at 1:20, send `4sd`, "Otter 8, hold
   short of Delta". The map has it short of Delta, and the draft says "It fits". It reaches the
   junction as the call ends, reads the hold back, and then turns down Delta. README.md names this
   gap, but the help says "A readback is exactly what its crew will do". Such a call fits in 876
   mornings. Should the draft warn, as it does of a route that's too late?
3. **"Waiting for a route" means two things.** The help says that such a crew takes a route that's
   meant for a similar call sign. In Morning 23 at 0:04, Badger 9 is shown as "waiting for a route",
   and ignores Otter 9's, since it hasn't asked to taxi. NOTES.md has that condition, and the game
   never tells it. 131 recordings have such a moment.
4. **A takeoff can hide an aircraft that's stuck on the runway.** In Morning 509 at 0:53, send `1p`
   and press End. Heron 634's exit is blocked, so it stands on the runway, asks to taxi, and can't
   hear the answer. Badger 8 then takes off toward it, and it's gone from the verdict's map. NOTES.md
   allows each part. A "hold position" also blocks a landing in 882, 936 and 993.
5. **A pasted number is ignored** on the menu's numbered row, though numbers are for passing around.

### What I tried
- The screen at every second of all 1,005 recordings, at 80 by 24. Each of the 172,733 had every
  aircraft that was on the ground, both cursors, and no "…". No third aircraft ended at a wrong place.
- 1.85 million replays, with every "hold short" and "give way" at every second that fits. No crew was
  left waiting for traffic that had crossed its junction since the call.
- 227,000 calls with two taxiways. The route worked out for the draft's dots and warning was always
  the one that the crew took, and there was none just when it said "unable".
- The ten recordings in which a crew is told to give way at a taxiway that it's on, read by hand.
- The built program with Ctrl-Z and `fg`, Ctrl-C, a closed terminal, `TERM=dumb`, redirected input
  and output, and piped into itself. It resumed, ran or ended cleanly each time.
