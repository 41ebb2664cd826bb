# Say Again, Tower

Two aircraft are nose to nose in the fog at Marrow Fen Airport. Step back through the radio
transcript and the ground map, find out who misheard what, and slip one call into a quiet moment.
Then watch the rest of the morning replay. There are six mornings to mend, and 999 more by number.

```text
       □ Gate 1    □ Gate 2  □ Gate 3    □ Cargo    1 Heron 421  for Gate 2
       │           │         ┃           │          ! facing Otter 8
 •─•─•─•─•─•─•─┏━━━━━━━━━━━━━┛───┬───────┴─────╮   ►2 Otter 8    for Runway 9
 • Charlie     ▼2    Alpha       │             │    ! facing Heron 421
 •       Delta ▲1          Echo  │     Foxtrot │
 •             │     Bravo       │             │
 •─•─•─────────┴─────────┬───────┴───────┬─────╯
     •                   │               │
 ════•═══════════════════╧═══════════════╧═══════
 Runway 9            Mid exit        East exit
─ Otter 8 ─────────────────────────────────────────────────────────────────────
 • Ordered    taxi to Runway 9 via Alpha, Charlie, Bravo
   Read back  taxi to Runway 9 via Alpha, Bravo, Otter 8
 ━ Went       from Gate 3 via Alpha, Delta
```

## Playing
It needs a UTF-8 terminal of at least 80 by 24.

    stet build
    tmp/main        # the menu
    tmp/main 417    # Morning 417

| Key | What it does |
|-|-|
| ↑ ↓ | Steps a line of the transcript, or in a replay, a transmission |
| ← →, Home, End | Steps a second, or jumps to an end |
| Space | Plays or pauses |
| 1 to 5 | Follows a flight: `•` is where it was sent, and `━` where it went |
| Enter | Begins your call, which you spell with the keys on offer, and then transmits it |
| `[` `]` | In a replay, moves your call a second earlier or later, if it still fits its gap |
| r | Takes your call back, to try another |
| h | Gives a hint. The third is an answer |
| ?, Esc | Help, back |
| q | Quits, except while you spell a call. Ctrl-C always quits |

To win the first morning, press Enter to open it, ↑ for the quiet gap, Enter to call, `2trc` for
"Otter 8, taxi to Runway 9 via Charlie", and Enter.

A crew has one hold at a time, so a new "hold position", "hold short" or "give way" replaces the old
one. That can set a crew moving that had stopped.

On the menu's last row, type a number from 1 to 999, and press Enter. A number always gives the same
morning, so you can pass it to a friend. Numbers from 300 have four aircraft. From 600 they have
five, and a second mix-up that does no harm.

## What's proved
These are the game's rules. Which key does what, what the screen shows, and how long a call takes
are only tested. A rule that has a gap of its own ends with it.

- **The radio.** A crew hears a call's phrases in order. It loses just those that were talked over,
  or that came while its receiver had faded. It ignores a call that began before it landed, or that
  ends after it has reached the runway. It's only tested that readbacks count as talking over, that
  a crew hears each call just once, and that the recording has every call.
- **A crew acts only on what it heard.** Its answer and its new plan are those that NOTES.md gives
  for the phrases that got through. It changes its plan for a call only if it reads back just the
  instructions that it heard. If it reads its whole order back, it has the plan that a clear radio
  would have given it. Which call signs sound alike, and that a crew expects a route only after it
  has asked for one, are only tested.
- **Routes.** A crew's route is paved and unbroken, and goes to the place that it heard. It takes
  the taxiways that it heard, in order, counting the one that it has just come along. Which such
  route it picks, and when it says "unable", are only tested.
- **Holds.** An aircraft moves only along its route. While it's holding position, it neither moves
  nor turns. Told to hold short or give way, it doesn't enter that taxiway, but isn't stopped if it's
  already on it. Only a crew that's giving way ends its hold without a call, and it does so just when
  the traffic that was named is on the junction ahead. That aircraft do move, every 4 s, when they're
  free to, is only tested.
- **Delays.** An aircraft whose status is "held up" doesn't make its next move. That one which is
  blocked gets that status, and names the right aircraft, is only tested.
- **The ground.** From the time that it has landed until it reaches the runway, an aircraft stays on
  the pavement. It never reverses, jumps, passes through another or shares a spot with one. Two that
  are nose to nose stay so. Which aircraft count as nose to nose, and which pair is reported, are
  only tested.
- **Your call.** It's accepted just when the recording is quiet for the call, and for as long again
  for the readback, and has another call still to come. A replay is the original morning with that
  one call added, however many you tried before. That it leaves the past alone is only tested.
- **Moving your call.** A nudge never changes its crew or its words. It moves the call by one second
  if it would be accepted there, and otherwise changes nothing. The replay is the same as if you had
  typed the call at that second. If the verdict was showing, the new one shows, and otherwise the
  clock plays on from the call. Telling whether the verdict is showing is only tested.
- **Winning.** A try wins just when every aircraft is at its destination as the replay ends, and a
  later try never undoes a win. Going back to the menu gives that morning a check mark if it was
  won, and changes no other mark. It moves the number on by one just when a numbered morning below
  999 was won. It's only tested that a replay goes on until nothing more can move, and that the
  morning which opens is the one that the menu names.

The proofs take the airport's layout as it's written. It isn't proved that a morning ends, or that
the game never panics. Indexes, arithmetic and a few `require`s are checked at run time, unless the
compiler can see that they hold.

## What's only tested
- Each of the six mornings ends nose to nose if left alone, and would have gone well on a clear
  radio. In each, typing just what the third hint says, at the time that it says, wins.
- Every rule that NOTES.md gives for a numbered morning is tried on all 999, by tests that work out
  what was misheard from the recording alone. Each is also won from the keyboard by its third hint,
  with its hints and findings shown whole at 80 by 24.
- A number's morning is found by a search that's seeded with just that number, and can read no clock
  or file. Digests of all 999 mornings' transcripts, moves, hints and findings fail the tests if any
  changes. slow/opening.stet checks that each opens within two seconds, and the slowest takes about
  half a second.
- On generated mornings, every misunderstanding leaves a clue in the transcript. Each such morning
  is also played again from its recording with a slower model of the radio, which must give the same
  plans, moves and answers.
- Your call changes nothing that came before it, and its readback comes through clear. That's tried
  at every second of generated mornings, and of the six with every call that names at most one
  taxiway. A crew that has asked to taxi, and has no route yet, can mistake your call and talk over
  the readback, which none of those calls brings about in the six.
- The route that a crew picks is the one that a slower search finds.
- A replay's transcript and radio strip show nothing that's still to come, beyond the rest of a
  transmission that has begun. That's tried at every second of 40 replays, from all six mornings.
- The desk shows whole orders and readbacks, in the six mornings and after generated calls, and a
  draft of any length shows what you last typed. The transcript doesn't jump as you step, and keeps
  at least five rows.
- The draft warns unless the crew is on the frequency from the call's start to its end. It warns of
  a "hold short" or "give way" just when the crew's route has nowhere for that to stop it. That's
  tried at every second of nine mornings.
- The rest of the screens, keys and help. One test wins the whole game from the keyboard, and
  another presses keys at random.

`stet prove --thorough` checks the proofs, and `stet test --thorough --scripts` runs the tests,
which takes some minutes. slow/opening.stet is run by hand, as its first lines say.
