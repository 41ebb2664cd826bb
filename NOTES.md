# Notes

## Open questions
- Does the readback have to fit the gap too? SPEC.md only says that the correction must. Here both
  must, since a readback that steps on the next call would start a new misunderstanding.

## Rules that must always hold
1. A crew acts only on what it heard.
2. Every misunderstanding leaves a clue in the transcript.
3. My call goes out only if it fits a free gap on the radio, and I get only one.
4. My call changes nothing that happened before it.
5. Every scenario ends nose to nose if I do nothing, and has a call that gets every aircraft to its
   destination.
6. Aircraft stay on the pavement, and never reverse, jump or pass through each other.
