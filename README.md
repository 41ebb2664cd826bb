# Say Again, Tower

Say Again, Tower is a puzzle game for the terminal. Two aircraft have ended up nose to nose in the
fog at Marrow Fen Airport, because somebody misheard the tower. You step back through the morning's
recording to find out who misheard what, and slip one radio call into a quiet moment. The rest of
the morning then replays with your call in it, and you win if every aircraft gets to its
destination. There are six written mornings to mend, and 999 more that you choose by number.

## Build it, and win your first morning
You need the Stet toolchain, and a UTF-8 terminal of at least 80 columns by 24 rows. Run these
commands in this folder:

    stet build
    tmp/main

The game starts at its menu. Press Enter to open the first morning.

```text
 Marrow Fen Airport: First Light                                           1:12
       □ Gate 1    • Gate 2  □ Gate 3    □ Cargo   ►1 Heron 421  for Gate 2
       │           •         │           │          ! facing Otter 8
 ╭─────┴───────•─•─•─────────┴───┬───────┴─────╮    2 Otter 8    for Runway 9
 │ Charlie     ▼2    Alpha       │             │    ! facing Heron 421
 │       Delta ▲1          Echo  │     Foxtrot │
 │             ┃     Bravo       │             │
 ╰───┬─────────┗━━━━━━━━━━━━━━━━━━━━━━━━━┓─────╯
     │                   │               │
 ════╧═══════════════════╧═══════════════╧═══════
 Runway 9            Mid exit        East exit
─ Heron 421 ────────────────────────────────────────────────────────────────────
 • Ordered    taxi to Gate 2 via Bravo, Delta, Alpha
   Read back  taxi to Gate 2 via Bravo, Delta, Alpha, Heron 421
 ━ Went       from East exit via Bravo, Delta


 Radio ▆▆▆▆▆▆▃▃▃▃▃▃▃·▃▃▃▃▆▆▆▆▆▆▆▃▃▃▃▃▃····································┃▃▃▃▃·
  0:19 pilot  Otter 8, Gate 3, request taxi
  0:23 TOWER  Otter 8, taxi to Runway 9 via Alpha, Charlie, Bravo
  0:30 pilot  taxi to Runway 9 via Alpha, Bravo, Otter 8
  0:36        · · · quiet for 36 s · · ·
► 1:12 pilot  Heron 421, we're nose to nose with Otter 8!
 ↑↓ line  ←→ second  Space play  Enter call  h hint  ? help  Esc menu  q quit
```
*First Light, as it opens. Heron 421 (`▲1`) and Otter 8 (`▼2`) are nose to nose on taxiway Delta.*

From the top down, the screen has these parts:

- The **map** follows one flight, with `•` where it was sent and `━` where it went. The list beside
  it gives each flight's destination, and its status.
- The **desk** is the panel below the map. It compares that flight's latest order with where it
  went, and with its **readback**, which is the crew's repeating of what it heard.
- The **radio strip** has a mark for each second, and a dot where nobody is talking.
- The **transcript** lists what was said. Words in `[brackets]`, and `▒▒▒▒`, were talked over.

To win this morning:

1. Press `2` to follow Otter 8. The desk shows that its readback left out "Charlie".
2. Press ↑ to go back to the quiet gap at 0:36.
3. Press Enter to begin your call. Until you send it, it's a **draft**, and the desk shows its words
   so far and the keys that you can press next.
4. Type `2trc`, which spells "Otter 8, taxi to Runway 9 via Charlie".
5. Press Enter to send it. Watch the replay, or press End to skip to its **verdict**. The desk says
   "Everyone got there", and gives the **findings**, which tell what had gone wrong.

## Playing
| Key | What it does |
|-|-|
| ↑ ↓ | Steps a line of the transcript, or in a replay, a transmission |
| ← →, Home, End | Steps a second, or jumps to an end |
| Space | Plays or pauses |
| 1 to 5 | Follows that flight |
| Enter | Begins a draft, and then sends it |
| Backspace | In a draft, undoes your last key |
| `[` `]` | In a replay, moves your call a second earlier or later |
| r | In a replay, takes your call back, so that you can try another |
| h | Gives a hint, but only in the recording, and not in a draft or a replay. The third is an answer |
| ? | Shows the help, which lists the calls that you can make |
| Esc | Cancels a draft, or else goes back to the menu |
| q | Quits, except in a draft. Ctrl-C always quits |

Your call and its readback both have to fit a quiet gap, since a readback that talked over the next
call would start a new misunderstanding. Moving a call within its gap, with `[` or `]`, is called a
**nudge**.

Any call that gets everyone there wins, even one before the mistake or to a crew that made none. You
can try as often as you like, and each try starts from the original morning. A win earns a check
mark on the menu, which lasts until you quit, since nothing is saved.

A crew has one hold at a time, so a new "hold position", "hold short" or "give way" replaces the old
one. That can set a crew moving that had stopped. A new route ends any hold.

To play a numbered morning, go to the menu's last row, type a number from 1 to 999, and press Enter.
You can also start the game with it, as in `tmp/main 417`. A number always gives the same morning,
so you can pass it to a friend. Numbers 1 to 299 have three aircraft, and 300 to 599 have four. The
rest have five, and a second mix-up that does no harm.

[NOTES.md](NOTES.md) has the finer rules, and [AGENTS.md](AGENTS.md) has a tour of the code.

## What's proved
The compiler proves these rules for any morning at this airport. To check the proofs, run
`stet prove --thorough`.

- **The radio.** A crew hears a call's phrases in order. It loses just those that were talked over,
  or that came while its receiver had faded. It's on the frequency from when it has landed until it
  reaches the runway, and it ignores a call that begins or ends outside that time.
- **The crews.** A crew acts only on what it heard. Its answer and its new plan are those that the
  game's rules give for the phrases that got through. It changes its plan for a call only if it
  reads back just the instructions that it heard. If it reads its whole order back, it has the plan
  that a clear radio would have given it.
- **Routes.** A crew's route is paved and unbroken, and goes to the place that it heard. It takes
  the taxiways that it heard, in order, counting the one that it has just come along.
- **Holds.** An aircraft moves only along its route. While it's holding position, it neither moves
  nor turns. If it's told to hold short or give way, it doesn't enter that taxiway, but it isn't
  stopped if it's already on it. Only a crew that's giving way ends its hold without a call, and it
  does so just when the traffic that was named is on the junction ahead.
- **Delays.** An aircraft whose status is "held up" doesn't make its next move.
- **The ground.** From the time that it has landed until it reaches the runway, an aircraft stays on
  the pavement. It never reverses, jumps, passes through another or shares a spot with one. Two that
  are nose to nose stay so.
- **Your call.** It's accepted just when the recording is quiet for the call, and for as long again
  for the readback, and has another call still to come. A replay is the original morning with that
  one call added, however many you tried before.
- **Nudges.** A nudge never changes your call's crew or its words. It moves the call by one second
  if it would be accepted there, and otherwise changes nothing. The replay is the same as if you had
  typed the call at that second. If the verdict was showing, the new one shows at once, and
  otherwise the clock plays on from the call, even if it was paused.
- **Winning.** A try wins just when every aircraft is at its destination as the replay ends, and a
  later try never undoes a win. Going back to the menu gives that morning a check mark if you've won
  it since you opened it, and changes no other mark. It moves the menu's number on by one just when
  that win was in a numbered morning below 999.

## What's only tested
To run the tests, use `stet test --thorough --scripts`, which takes some minutes.

The proofs take the airport's layout as it's written. It isn't proved that a morning ends, or that
the game never panics. Indexes, arithmetic and a few preconditions are checked as the game runs,
unless the compiler can see that they hold. The proofs also leave these parts of the rules above to
the tests:

- **The radio.** The tests check how long a call takes, that readbacks count as talking over, that a
  crew hears each call just once, and that the recording has every call.
- **The crews.** They check which call signs sound alike, and that a crew expects a route only after
  it has asked for one.
- **Routes.** They check which route a crew picks, and when it says "unable", against a slower
  search.
- **Holds.** They check that aircraft do move, every 4 s, when they're free to.
- **Delays.** They check that an aircraft which is blocked is "held up", and by the right aircraft.
- **The ground.** They check which aircraft count as nose to nose, and which pair is reported.
- **Your call.** They check that it changes nothing that came before it, and that its readback comes
  through clear unless another crew mistakes the call. That's tried at every second of random
  mornings, and of the six with every call that names at most one taxiway. No crew mistakes any of
  those calls in the six.
- **Nudges.** They check how the game tells whether the verdict is showing.
- **Winning.** They check that a replay goes on until nothing more can move, and that the morning
  which opens is the one that the menu names.

The puzzles, the screens and the keys are only tested:

- Each of the six written mornings ends nose to nose if it's left alone, and would have gone well on
  a clear radio. In each, typing just what the third hint says, at the time that it says, wins.
- Every rule for a numbered morning is tried on all 999, by tests that work out what was misheard
  from the recording alone. Each is also won from the keyboard by its third hint, with its hints and
  findings shown whole at 80 by 24.
- A number's morning is found by a search that's seeded with just that number, and can read no clock
  or file. The tests fail if any of the 999 gets another transcript, or other moves, hints or
  findings.
- Each numbered morning opens within two seconds, and the slowest takes about half a second.
  slow/opening.stet checks that, and is run by hand, as its first lines say.
- On random mornings, every misunderstanding leaves a clue in the transcript. Each such morning is
  also played again from its recording with a slower model of the radio, which must give the same
  plans, moves and answers.
- A replay's transcript and radio strip show nothing that's still to come, beyond the rest of a
  transmission that has begun. That's tried at every second of 40 replays, from all six mornings.
- The desk shows whole orders and readbacks, in the six mornings and after random calls, and a draft
  of any length shows what you last typed. The transcript doesn't jump as you step, and keeps at
  least five rows.
- A draft warns unless the crew is on the frequency from the call's start to its end, which is tried
  at every second of the six mornings. It warns of a "hold short" or "give way" just when the crew's
  route has nowhere for that to stop it, which is tried in three numbered mornings too.
- Other tests cover the rest of the screens, the keys and the help. One plays the example above, one
  wins the whole game from the keyboard, and another presses keys at random.
