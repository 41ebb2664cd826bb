# Notes

## Rules that must always hold
1. A crew acts only on what it heard.
2. Every morning, written or numbered, ends nose to nose if I do nothing, and is won by typing what
   its third hint says. Every misunderstanding leaves a clue in the transcript.
3. What the hints and findings say is true of that morning.
4. A number always gives the same morning, with the same transcript, moves, hints and findings, on
   any machine, whatever I played before.
5. My call goes out only if it fits a free gap on the radio, and I get only one.
6. My call changes nothing that happened before it.
7. A nudged call keeps its crew and its words, and gives the same replay and verdict as if I had
   typed it at that second.
8. Aircraft stay on the pavement, and never reverse, jump or pass through each other.
9. A crew that's holding position neither moves nor turns.
10. An aircraft that's shown as "held up" doesn't make its next move.
11. A replay's transcript and radio strip show nothing that's still to come, beyond the rest of a
    transmission that has begun.
12. A readback on the desk always shows how it ends, and my draft always shows what I last typed.

## Other rules
These are the ones that neither SPEC.md nor README.md gives.

### The radio and the crews
- A phrase is heard whole or not at all. An overlap takes it from everyone. A fade takes it from one
  crew, and shows only in that crew's answer, or in its silence.
- A crew that has asked to taxi, and has no route yet, takes a route that's meant for a call sign
  with the same digits. It answers 2 s late. Your call can be mistaken too, and that second readback
  needn't fit the gap, and can talk over the first.
- A crew acts as the call ends. It says "say again" if it heard just its call sign, or taxiways with
  no destination, and "unable" if it can't follow the route. It then keeps its old plan.
- Of the routes that take the taxiways it heard in order, a crew picks the one with the fewest
  taxiways, and then the shortest. A route may not cross itself, so a crew says "unable" to a full
  lap of the field.
- A crew that's giving way waits for good if that traffic has already passed, or goes another way.

### The ground
- Aircraft move one cell every 4 s, and queue behind each other. One whose next spot is taken is
  "held up", unless it does move at the clock's next multiple of 4 s. Then it's "taxiing".
- Two aircraft become nose to nose when one comes up to the other, and each is bound for the other's
  spot. So two that face each other aren't nose to nose if one is waiting to turn away. An aircraft
  that's holding position can be met like that only at its nose. One that comes up to its side is
  held up there, and they become nose to nose only if the hold ends with each still bound for the
  other's spot. Crews that are nose to nose still read orders back. Only the first such standoff is
  reported, once the tower has finished, and no call can come after that.
- A takeoff doesn't wait for a landing. The map shows a landing only while no other aircraft is on
  the runway.

### The screen
- The transcript has all of the tower's words, but only noise for anyone else's that were talked
  over. It doesn't say which pilot is speaking. It lists gaps of 6 s or more.
- The desk wraps its rows, and words that still can't fit go from the middle, marked "…". It has five
  rows, and only a long draft makes it taller. It shows a readback as soon as the order begins, even
  in a replay.
- A draft of "hold short" or "give way" gets its warning if the crew has no route, or if its route,
  from where it is as the call ends, doesn't come onto that taxiway from off it. Any other warning
  comes first. You can still send the call, and the crew reads it back.
- `q` does nothing in the help over a draft. It does quit while the screen says that the terminal is
  too small, even if a draft was begun.

### A replay
- The tower says just what it said before, at the same times, and the crews make the same requests.
  Only their answers and their moves change. So a crew still asks to taxi after your call has given
  it a route, even if it has left the gate that it names, or reached the runway.
- A replay lists a quiet only once the call that ends it has begun. Its radio strip scrolls as if it
  would never end. A transmission is listed whole as it begins, with the brackets or noise for any
  words that will be talked over.
- A nudge moves the call from where it now is, wherever the clock stands, and the map goes on
  following the same flight. The key bar says which way there's still room. `[` and `]` do nothing
  outside a replay, or while a dialog is open.
- A win counts even if you move on before its verdict shows, whether the call was typed or nudged.
- `r` goes back to the recording at the second to which you last moved the call.

### The menu's numbered row
- It takes a typed number, and not a pasted one.
- The first digit since you came to the row, from another row or from a morning, replaces the old
  number. Backspace counts as typing, so a digit after it is added to what's left. A leading 0 and a
  fourth digit are ignored.
- With no digit left, Enter does nothing. The row then shows no count of aircraft, and stays empty
  until you type one.
- Winning Rush Hour moves on to this row.
- The row has a check mark if its number was won in this run. The closing line counts only the six.
- Started with anything but a number from 1 to 999, the game gives that range, and exits with 2.

### A numbered morning
- A crew asks to taxi before the tower gives it a route, and on the recording it speaks only while
  on the frequency. No two flights share a call sign, start at the same stand (a gate or Cargo), or
  are bound for the same one.
- Left alone, just two aircraft end nose to nose, and that's reported by 3:00. On a clear radio,
  everyone would have got there.
- One misunderstanding is the cause: undo it alone, and everyone gets there. It's words lost in a
  fade, words talked over, a call sign talked over, or an order taken by a similar call sign. Each
  kind is the cause in at least 150 mornings, in no fixed rotation.
- Below 600, nothing else is misheard. From 600, one more order is, harmlessly: undo that alone, and
  the standoff remains.
- The briefing doesn't give the cause away. Nor do the flights: similar call signs also turn up in at
  least 100 mornings where they aren't the cause.
- Some call that you can type, begun after the order that went wrong, wins at each of three seconds
  running. In at least half of the mornings, saying that order again word for word wins at no second,
  even one before the order.
- No two mornings differ only in call signs, chatter and timing. No two even have the same set of
  starts and destinations.
- The first hint gives the time of the order that went wrong, the second the crew to call, and the
  third that call, at the first of its three seconds. The findings give the order's time, the crew
  that was misled, and the words that it lost or the call sign that it mistook. From 600, they name
  the harmless mix-up too.
