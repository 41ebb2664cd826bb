import ./game { Game }
import ./samples { heron, otter }
import ./scenarios
import ./spelling { drafted_at }

// The draft in First Light's gap, or none if one of the keys isn't on offer.
fn draft_of(keys: Str) -> Draft? {
  game = try drafted_at(Game.new(scenarios.all[0]), 36, keys)
  :drafting(draft, _) = game.mode else panic("there's no draft")
  draft
}

fn words_of(keys: Str) -> Text { (draft_of(keys) else panic("a key isn't on offer")).words() }

test "each kind of call takes a few keys" {
  expect words_of("2tracb") == "Otter 8, taxi to Runway 9 via Alpha, Charlie, Bravo"
  expect words_of("1t3") == "Heron 421, taxi to Gate 3"
  expect words_of("1g2d") == "Heron 421, give way to Otter 8 at Delta"
  expect words_of("1se") == "Heron 421, hold short of Echo"
  expect words_of("2p") == "Otter 8, hold position"
  expect words_of("2c") == "Otter 8, continue taxi"
}

test "a crew can't give way to itself, and a taxiway can't follow itself" {
  expect draft_of(each("1g1", "1traa", "3")) is none
}

test "half a call isn't a correction" {
  draft = draft_of(each("", "1", "1t", "1s", "1g", "1g2")) else panic("a key isn't on offer")
  expect draft.correction(0) is none and draft.words().ends_with("…")
}

test "the call that goes out is the one that the draft showed" (picks: [u8; 8]) {
  var draft = Draft.crew
  for pick in picks {
    choices = draft.choices([heron, otter])
    if choices.is_empty() { break }
    draft = choices[pick % choices.size].next
    call = draft.correction(7) else continue
    expect call.start == 7
    expect call.transmission().words() == draft.words()
  }
}
