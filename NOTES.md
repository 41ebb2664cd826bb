# Notes

## Rules that must always hold
1. A crew acts only on what it heard.
2. Every misunderstanding leaves a clue in the transcript.
3. My call goes out only if it fits a free gap on the radio, and I get only one.
4. My call changes nothing that happened before it.
5. Every scenario ends nose to nose if I do nothing, and has a call that gets every aircraft to its
   destination.
6. Aircraft stay on the pavement, and never reverse, jump or pass through each other.
7. A replay's transcript and radio strip show nothing that's still to come, beyond the rest of a
   transmission that has begun.
8. A readback on the desk always shows how it ends, and my draft always shows what I last typed.

## Other rules
- A phrase is heard whole or not at all. An overlap takes it from everyone. A fade takes it from one
  crew, and shows only in that crew's answer, or in its silence.
- The transcript has all of the tower's words, but only noise for anyone else's that were talked
  over. It doesn't say which pilot is speaking. It lists gaps of 6 s or more.
- The readback must fit the gap too, since one that stepped on the next call would start a new
  misunderstanding.
- A crew that has asked to taxi, and has no route yet, takes a route that's meant for a call sign
  with the same digits. It answers 2 s late. Your call can be mistaken too, and that second readback
  needn't fit the gap, and can talk over the first.
- A crew acts as the call ends. It says "say again" if it heard just its call sign, or taxiways with
  no destination, and "unable" if it can't follow the route. It then keeps its old plan.
- Of the routes that take the taxiways it heard in order, a crew picks the one with the fewest
  taxiways, and then the shortest. A new route ends any hold.
- A route may not cross itself, so a crew says "unable" to a full lap of the field.
- A crew that's giving way goes on once that traffic is on the junction ahead. If the traffic has
  already passed, or goes another way, it waits for good.
- Aircraft move one cell every 4 s, and queue behind each other. Two that are nose to nose stay so,
  though their crews still read orders back.
- A crew isn't on the frequency before it has landed, or after it has reached the runway. It ignores
  a call unless it's on the frequency from the start of the call to its end.
- A takeoff doesn't wait for a landing. The map shows a landing only while no other aircraft is on
  the runway.
- Only the first standoff is reported, once the tower has finished. No call can come after that.
- In a replay the tower says just what it said before, at the same times, and the crews make the
  same requests. Only their answers and their moves change. So a crew still asks to taxi after your
  call has given it a route, even if it has left the gate that it names.
- A replay lists a quiet only once the call that ends it has begun, and ↑ and ↓ skip its quiets. Its
  radio strip scrolls as if it would never end. A transmission is listed whole as it begins, with
  the brackets or noise for any words that will be talked over.
- The desk wraps its rows, and words that still can't fit go from the middle, marked "…". It has five
  rows, so the transcript doesn't jump as you step. Only a long draft makes it taller, and never
  leaves the transcript fewer than five. It shows a readback as soon as the order begins, even in a
  replay.
- Any call that gets everyone there wins, even one before the mistake or to a crew that made none.
  You can try as often as you like, and each try starts from the original morning.
- Nothing is saved. The menu's check marks last until you quit.
