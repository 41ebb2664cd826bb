// The mornings to be mended, easiest first. Each is timed to the second, so run the tests after
// changing a call, or how long anything takes.
import ./correction { Correction }
import ./morning { Flight, Script }
import ./phrases { CallSign, taxi }
import ./radio { Fade, Span, Speaker, Transmission, order }

pub data Scenario {
  title: Text,
  briefing: Text,
  script: Script,
  hints: List<Text>,
  // One call that works. Others may too.
  solution: Correction,
  // What went wrong, for when it has been put right.
  findings: Text,
}

pub const all: List<Scenario> = [first_light(), stepped_on(), two_herons()]

const badger = CallSign { airline: :badger, number: 7 }
const heron = CallSign { airline: :heron, number: 421 }
const otter = CallSign { airline: :otter, number: 8 }
const petrel = CallSign { airline: :petrel, number: 305 }
const puffin = CallSign { airline: :puffin, number: 60 }

fn request(start: Size, from: CallSign, place: Str) -> Transmission {
  Transmission {
    start,
    speaker: :crew(from),
    phrases: [:call_sign(from), :remark(place), :request_taxi],
  }
}

fn stand_by(start: Size, to: CallSign) -> Transmission {
  Transmission { start, speaker: :tower, phrases: [:call_sign(to), :remark("stand by")] }
}

fn chatter(start: Size, speaker: Speaker, words: Str) -> Transmission {
  Transmission {
    start,
    speaker,
    phrases: words.split_text(", ").map(part => phrases.Phrase.remark(part)),
  }
}

fn fade(crew: CallSign, start: Int, end: Int) -> Fade { Fade { crew, span: Span { start, end } } }

fn first_light() -> Scenario {
  Scenario {
    title: "First Light",
    briefing: "One aircraft coming in, one going out, and the whole airport to do it in. They still found each other.",
    script: Script {
      flights: [
        Flight { call_sign: heron, from: :east_exit, to: :gate_2 },
        Flight { call_sign: otter, from: :gate_3, to: :runway },
      ],
      calls: [
        request(0, heron, "east exit"),
        order(4, heron, taxi(:gate_2, [:bravo, :delta, :alpha])),
        request(19, otter, "Gate 3"),
        order(23, otter, taxi(:runway, [:alpha, :charlie, :bravo])),
      ],
      fades: [fade(otter, 28, 29)],
    },
    hints: [
      "Read Otter 8's order and its readback, word by word.",
      "Give Otter 8 its route again in the long quiet, before it reaches Delta.",
    ],
    solution: Correction { start: 36, to: otter, instructions: taxi(:runway, [:charlie]) },
    findings: "Otter 8's receiver dropped the word Charlie, so its crew took the shortest way to Bravo, down Delta. The readback was a word short, and the tower missed it.",
  }
}

fn stepped_on() -> Scenario {
  Scenario {
    title: "Stepped On",
    briefing: "The night freighter is leaving, an empty airliner is going over to take its stand, and someone in a truck has a question.",
    script: Script {
      flights: [
        Flight { call_sign: badger, from: :cargo, to: :runway },
        Flight { call_sign: petrel, from: :gate_1, to: :cargo },
        Flight { call_sign: puffin, from: :east_exit, to: :gate_1, appears_at: 42 },
      ],
      calls: [
        request(0, badger, "Cargo"),
        order(4, badger, taxi(:runway, [:alpha, :delta, :bravo])),
        request(18, petrel, "Gate 1"),
        order(22, petrel, taxi(:cargo, [:alpha]) + [:hold(:give_way(badger, :delta))]),
        chatter(27, :vehicle, "has anybody seen my other glove?"),
        request(46, puffin, "east exit"),
        order(50, puffin, taxi(:gate_1, [:bravo, :charlie])),
      ],
    },
    hints: [
      "Words in [brackets] were spoken while someone else was transmitting. No crew heard them.",
      "Petrel 305 has to wait for the freighter, and then move on without another call.",
    ],
    solution: Correction {
      start: 35,
      to: petrel,
      instructions: [:hold(:give_way(badger, :delta))],
    },
    findings: "A driver asked after a lost glove just as Petrel 305 was told to give way. The crew heard a clear run to Cargo, and read back just that.",
  }
}

fn two_herons() -> Scenario {
  twin = CallSign { airline: :heron, number: 412 }
  Scenario {
    title: "Two Herons",
    briefing: "Someone at Heron Air thought it tidy for flights 412 and 421 to land one behind the other. The frequency is busy, so be brief.",
    script: Script {
      flights: [
        Flight { call_sign: otter, from: :cargo, to: :runway },
        Flight { call_sign: twin, from: :mid_exit, to: :gate_2, appears_at: 12 },
        Flight { call_sign: heron, from: :east_exit, to: :gate_1, appears_at: 26 },
      ],
      calls: [
        request(0, otter, "Cargo"),
        order(4, otter, taxi(:runway, [:alpha, :delta, :bravo])),
        request(18, twin, "mid exit"),
        stand_by(22, twin),
        request(26, heron, "east exit"),
        order(30, heron, taxi(:gate_1, [:bravo, :delta, :alpha])),
        chatter(55, :vehicle, "found the glove"),
        order(57, twin, taxi(:gate_2, [:bravo, :delta]) + [:hold(:give_way(otter, :delta))]),
      ],
    },
    hints: [
      "Two crews answered the order at 0:30. Whose name is at the end?",
      "Heron 412 gets its own route at 0:57. It only has to keep off Delta until then.",
    ],
    solution: Correction { start: 46, to: twin, instructions: [:hold(:position)] },
    findings: "Heron 412 was waiting for a route, and took Heron 421's. By the time it was told to give way at Delta, it was already on Delta.",
  }
}
