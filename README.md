# Say Again, Tower

Two aircraft are nose to nose in the fog at Marrow Fen Airport. Step back through the radio
transcript and the ground map, find out who misheard what, and slip one call into a quiet moment.
Then watch the rest of the morning replay. There are six mornings to mend.

```text
       □ Gate 1    □ Gate 2  □ Gate 3    □ Cargo    1 Heron 421  for Gate 2
       │           │         ┃           │          ! facing Otter 8
 •─•─•─•─•─•─•─┏━━━━━━━━━━━━━┛───┬───────┴─────╮   ►2 Otter 8    for Runway 9
 • Charlie     ▼2    Alpha       │             │    ! facing Heron 421
 •       Delta ▲1          Echo  │     Foxtrot │
 •             │     Bravo       │             │
 •─•─•─────────┴─────────┬───────┴───────┬─────╯
     •                   │               │
 ════•═══════════════════╧═══════════════╧═══════
 Runway 9            Mid exit        East exit
─ Otter 8 ─────────────────────────────────────────────────────────────────────
 • Ordered    taxi to Runway 9 via Alpha, Charlie, Bravo
   Read back  taxi to Runway 9 via Alpha, Bravo, Otter 8
 ━ Went       from Gate 3 via Alpha, Delta
```

## Playing
It needs a UTF-8 terminal of at least 80 by 24.

    stet build
    tmp/main

| Key | What it does |
|-|-|
| ↑ ↓ | Steps a line of the transcript |
| ← →, Home, End | Steps a second, or jumps to an end |
| Space | Plays or pauses |
| 1 to 5 | Follows a flight: `•` is where it was sent, and `━` where it went |
| Enter | Begins your call, which you spell with the keys on offer, and then transmits it |
| r | Takes your call back, to try another |
| h | Gives a hint. The third is an answer |
| ?, Esc, q | Help, back, quit |

To win the first morning, press Enter to open it, ↑ for the quiet gap, Enter to call, `2trc` for
"Otter 8, taxi to Runway 9 via Charlie", and Enter.

## What's proved
- The radio never gives a crew a phrase that wasn't in the call. Which phrases get lost is only
  tested.
- A call never sends a crew to a place, or gives it a hold, that it didn't hear. If a call changes a
  crew's plan, the crew's reply has just the instructions that it heard. Choosing the route, and
  writing the reply in the transcript, are only tested.
- Your call goes out only if it, and as long again for the readback, overlaps nothing on the
  recording. How long a call takes is only tested.
- No two aircraft on the taxiways or at the gates are ever in the same place.

## What's only tested
- Each scenario ends nose to nose if left alone, would have gone well on a clear radio, and has a
  call that fits a gap and gets every aircraft to its destination.
- On generated mornings, every misunderstanding leaves a clue in the transcript, a call changes
  nothing that came before it, and aircraft stay on the pavement and never reverse, jump or swap.
- The screens and keys, including that a replay has just one call of yours. One test wins the whole
  game from the keyboard.
