import ./morning { Flight }
import ./phrases { taxi }
import ./radio { order, request, stand_by }
import ./samples { heron, otter, transcript_of }

// Otter 8 waits while Heron 421 gets its route, and is later told to give way.
fn sound() -> Script {
  Script {
    flights: [
      Flight { call_sign: heron, from: :east_exit, to: :gate_1 },
      Flight { call_sign: otter, from: :mid_exit, to: :gate_2 },
    ],
    calls: [
      request(0, otter, "Mid exit"),
      stand_by(4, otter),
      request(10, heron, "East exit"),
      order(14, heron, taxi(:gate_1, [:bravo, :delta])),
      order(29, otter, taxi(:gate_2, [:delta])),
      order(42, otter, [:hold(:give_way(heron, :delta))]),
    ],
  }
}

test "each kind of mix-up leaves its clue, and is told as it happened" {
  (mix_up, clue, account) = each(
    (
      MixUp { kind: :fade, order: 3, phrase: 3, misled: 0 },
      "via Bravo, Delta\ntaxi to Gate 1 via Bravo, Heron 421\n",
      "In the order at 0:14, Heron 421's receiver faded, and its crew lost “Delta”.",
    ),
    (
      MixUp { kind: :words_talked_over, order: 3, phrase: 2, misled: 0 },
      "[via Bravo], Delta\n▒▒▒▒\ntaxi to Gate 1 via Delta, Heron 421\n",
      "In the order at 0:14, a truck talked over the tower, and Heron 421 lost “via Bravo”.",
    ),
    (
      MixUp { kind: :call_sign_talked_over, order: 5, phrase: 0, misled: 1 },
      "▒▒▒▒\n[Otter 8], give way to Heron 421 at Delta",
      "In the order at 0:42, a truck talked over the call sign “Otter 8”, so Otter 8 missed it all.",
    ),
    (
      MixUp { kind: :similar_call_sign, order: 3, phrase: 0, misled: 1 },
      "▒▒▒▒ Heron 412\n",
      "In the order at 0:14, Heron 412 was waiting for a route, and took the one for “Heron 421”.",
    ),
  )

  script = mix_up.added_to(sound())
  expect possible_in(sound()).has(mix_up)
  expect transcript_of(script).contains(clue) and mix_up.account(script) == account
  expect are_all_that_went_wrong([mix_up], Morning.new(script))
  expect not are_all_that_went_wrong([], Morning.new(script))
  expect not are_all_that_went_wrong([mix_up], Morning.new(sound()))
}

test "only a later order loses its call sign, and only a waiting crew takes another's" {
  whole_orders = possible_in(sound()).filter(mix_up => mix_up.phrase == 0)
  expect whole_orders.map(mix_up => (mix_up.kind, mix_up.order))
    == [(Kind.similar_call_sign, 3), (Kind.call_sign_talked_over, 5)]
}

test "two mix-ups make the same morning, whichever is added first" {
  twin = MixUp { kind: :similar_call_sign, order: 3, phrase: 0, misled: 1 }
  fade = MixUp { kind: :fade, order: 4, phrase: 2, misled: 1 }
  both = twin.added_to(fade.added_to(sound()))
  expect both == fade.added_to(twin.added_to(sound()))
  expect not transcript_of(both).contains("Otter")
  expect possible_in(both).all(mix_up => mix_up.kind is not :similar_call_sign)
}

test "an order that can't be followed, or a request before landing, has gone wrong too" {
  var script = sound()
  expect are_all_that_went_wrong([], Morning.new(script))
  if each(false, true) {
    script.calls[5] = order(42, otter, taxi(:gate_2, [:delta, :charlie, :delta]))
  } else {
    script.flights[0].appears_at = 11
  }

  expect not are_all_that_went_wrong([], Morning.new(script))
}

test "an interruption lasts just as long as it's meant to" {
  end = each(11..=13)
  expect interruption(10, end).span() == radio.Span { start: 10, end }
}
