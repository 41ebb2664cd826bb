// The mornings to be mended, easiest first. Each is timed to the second, so run the tests after
// changing a call, or how long anything takes.
import ./correction { Correction }
import ./morning { Flight, Script }
import ./phrases { CallSign, taxi }
import ./radio { Fade, Span, chatter, order, request, stand_by }

pub data Scenario {
  title: Text,
  briefing: Text,
  script: Script,
  hints: List<Text>,
  // One call that works. Others may too.
  solution: Correction,
  // What went wrong, for when it has been put right.
  findings: Text,
}

pub const all: List<Scenario> = [
  first_light(),
  stepped_on(),
  two_herons(),
  no_answer(),
  say_again(),
  rush_hour(),
]

const badger = CallSign { airline: :badger, number: 7 }
const heron = CallSign { airline: :heron, number: 421 }
const otter = CallSign { airline: :otter, number: 8 }
const petrel = CallSign { airline: :petrel, number: 305 }
const puffin = CallSign { airline: :puffin, number: 60 }

fn fade(crew: CallSign, start: Int, end: Int) -> Fade { Fade { crew, span: Span { start, end } } }

fn first_light() -> Scenario {
  Scenario {
    title: "First Light",
    briefing: "One aircraft coming in, one going out, and the whole airport to do it in. They still found each other.",
    script: Script {
      flights: [
        Flight { call_sign: heron, from: :east_exit, to: :gate_2 },
        Flight { call_sign: otter, from: :gate_3, to: :runway },
      ],
      calls: [
        request(0, heron, "east exit"),
        order(4, heron, taxi(:gate_2, [:bravo, :delta, :alpha])),
        request(19, otter, "Gate 3"),
        order(23, otter, taxi(:runway, [:alpha, :charlie, :bravo])),
      ],
      fades: [fade(otter, 28, 29)],
    },
    hints: [
      "Read Otter 8's order and its readback, word by word.",
      "Give Otter 8 its route again in the long quiet, before it reaches Delta.",
    ],
    solution: Correction { start: 36, to: otter, instructions: taxi(:runway, [:charlie]) },
    findings: "Otter 8's receiver dropped the word Charlie, so its crew took the shortest way to Bravo, down Delta. The readback was a word short, and the tower missed it.",
  }
}

fn stepped_on() -> Scenario {
  Scenario {
    title: "Stepped On",
    briefing: "The night freighter is leaving, an empty airliner is going over to take its stand, and someone in a truck has a question.",
    script: Script {
      flights: [
        Flight { call_sign: badger, from: :cargo, to: :runway },
        Flight { call_sign: petrel, from: :gate_1, to: :cargo },
        Flight { call_sign: puffin, from: :east_exit, to: :gate_1, appears_at: 42 },
      ],
      calls: [
        request(0, badger, "Cargo"),
        order(4, badger, taxi(:runway, [:alpha, :delta, :bravo])),
        request(18, petrel, "Gate 1"),
        order(22, petrel, taxi(:cargo, [:alpha]) + [:hold(:give_way(badger, :delta))]),
        chatter(27, :vehicle, "has anybody seen my other glove?"),
        request(46, puffin, "east exit"),
        order(50, puffin, taxi(:gate_1, [:bravo, :charlie])),
      ],
    },
    hints: [
      "Words in [brackets] were spoken while someone else was transmitting. No crew heard them.",
      "Petrel 305 has to wait for the freighter, and then move on without another call.",
    ],
    solution: Correction {
      start: 35,
      to: petrel,
      instructions: [:hold(:give_way(badger, :delta))],
    },
    findings: "A driver asked after a lost glove just as Petrel 305 was told to give way. The crew heard a clear run to Cargo, and read back just that.",
  }
}

fn two_herons() -> Scenario {
  twin = CallSign { airline: :heron, number: 412 }
  Scenario {
    title: "Two Herons",
    briefing: "Someone at Heron Air thought it tidy for flights 412 and 421 to land one behind the other. The frequency is busy, so be brief.",
    script: Script {
      flights: [
        Flight { call_sign: otter, from: :cargo, to: :runway },
        Flight { call_sign: twin, from: :mid_exit, to: :gate_2, appears_at: 12 },
        Flight { call_sign: heron, from: :east_exit, to: :gate_1, appears_at: 26 },
      ],
      calls: [
        request(0, otter, "Cargo"),
        order(4, otter, taxi(:runway, [:alpha, :delta, :bravo])),
        request(18, twin, "mid exit"),
        stand_by(22, twin),
        request(26, heron, "east exit"),
        order(30, heron, taxi(:gate_1, [:bravo, :delta, :alpha])),
        chatter(55, :vehicle, "found the glove"),
        order(57, twin, taxi(:gate_2, [:bravo, :delta]) + [:hold(:give_way(otter, :delta))]),
      ],
    },
    hints: [
      "Two crews answered the order at 0:30. Whose name is at the end?",
      "Heron 412 gets its own route at 0:57. It only has to keep off Delta until then.",
    ],
    solution: Correction { start: 46, to: twin, instructions: [:hold(:position)] },
    findings: "Heron 412 was waiting for a route, and took Heron 421's. By the time it was told to give way at Delta, it was already on Delta.",
  }
}

fn no_answer() -> Scenario {
  Scenario {
    title: "No Answer",
    briefing: "The tower changed its mind, and took silence for a yes. By the time there's room to repeat the order, it's too late.",
    script: Script {
      flights: [
        Flight { call_sign: puffin, from: :east_exit, to: :gate_2, appears_at: 13 },
        Flight { call_sign: petrel, from: :gate_1, to: :cargo },
        Flight { call_sign: heron, from: :gate_2, to: :runway },
      ],
      calls: [
        request(0, petrel, "Gate 1"),
        order(4, petrel, taxi(:cargo, [:alpha])),
        request(14, puffin, "east exit"),
        order(17, petrel, taxi(:cargo, [:delta, :foxtrot])),
        order(29, puffin, taxi(:gate_2, [:bravo, :echo])),
        request(53, heron, "Gate 2"),
        order(57, heron, taxi(:runway, [:alpha, :delta, :bravo])),
      ],
    },
    hints: [
      "Which order was never read back?",
      "Petrel 305 is past Delta before you can give it a route. Call the crew that did nothing wrong, and remember who's about to leave Gate 2.",
    ],
    solution: Correction { start: 41, to: puffin, instructions: taxi(:gate_2, [:charlie]) },
    findings: "The tower began Petrel 305's new route a second before Puffin 60 had finished talking. With its call sign lost, the order was for nobody.",
  }
}

fn say_again() -> Scenario {
  Scenario {
    title: "Say Again, Tower",
    briefing: "The freighter is taking the long way around, to keep out of everyone's way. One crew did ask the right question.",
    script: Script {
      flights: [
        Flight { call_sign: badger, from: :gate_1, to: :cargo },
        Flight { call_sign: otter, from: :cargo, to: :runway },
        Flight { call_sign: petrel, from: :gate_3, to: :runway },
        Flight { call_sign: puffin, from: :mid_exit, to: :gate_2, appears_at: 74 },
      ],
      calls: [
        request(0, badger, "Gate 1"),
        order(4, badger, taxi(:cargo, [:charlie, :bravo, :echo, :alpha])),
        request(20, otter, "Cargo"),
        order(24, otter, taxi(:runway, [:alpha, :charlie, :bravo])),
        chatter(46, :tower, "all stations, visibility 80 meters, and that's indoors"),
        chatter(59, :vehicle, "there's a swan on the grass by Foxtrot"),
        chatter(62, :tower, "is it on frequency?"),
        chatter(64, :vehicle, "negative"),
        request(66, petrel, "Gate 3"),
        order(70, badger, taxi(:cargo, [:bravo, :foxtrot, :alpha])),
        request(78, puffin, "mid exit"),
        order(84, petrel, taxi(:runway, [:alpha, :echo, :bravo])),
        order(109, puffin, taxi(:gate_2, [:delta])),
      ],
      fades: [fade(badger, 72, 77)],
    },
    hints: [
      "Somebody said \"say again\" at 1:17. Who had just been called?",
      "There's no time for the whole route. Name the one taxiway that matters, and the crew will fill in the rest.",
    ],
    solution: Correction { start: 98, to: badger, instructions: taxi(:cargo, [:foxtrot]) },
    findings: "Badger 7 heard its name and none of its new route. It asked the tower to say again, but Puffin 60 talked over its call sign, and it kept to Echo.",
  }
}

// The loudest mix-up here is a decoy, which the tower catches by itself.
fn rush_hour() -> Scenario {
  namesake = CallSign { airline: :petrel, number: 60 }
  var rebuke = order(27, namesake, [:hold(:position)])
  rebuke.phrases.insert(1, :remark("that was for Puffin"))
  Scenario {
    title: "Rush Hour",
    briefing: "Five aircraft, and more than one thing went wrong on the radio. Only one of them mattered.",
    script: Script {
      flights: [
        Flight { call_sign: namesake, from: :gate_3, to: :runway },
        Flight { call_sign: puffin, from: :gate_1, to: :runway },
        Flight { call_sign: heron, from: :east_exit, to: :gate_1, appears_at: 32 },
        Flight { call_sign: otter, from: :gate_2, to: :cargo },
        Flight { call_sign: badger, from: :cargo, to: :runway },
      ],
      calls: [
        request(0, namesake, "Gate 3"),
        stand_by(4, namesake),
        request(7, puffin, "Gate 1"),
        order(11, puffin, taxi(:runway, [:alpha, :charlie, :bravo])),
        rebuke,
        request(35, heron, "east exit"),
        order(39, heron, taxi(:gate_1, [:bravo, :foxtrot, :alpha])),
        request(58, otter, "Gate 2"),
        order(62, otter, taxi(:cargo, [:delta, :bravo, :foxtrot, :alpha])),
        order(88, namesake, taxi(:runway, [:charlie])),
        order(98, badger, taxi(:runway, [:charlie])),
      ],
      fades: [fade(heron, 44, 45), fade(otter, 67, 68)],
    },
    hints: [
      "Two readbacks are a word short. Which crew then went somewhere that it wasn't sent?",
      "Heron 421 is past Echo, and Charlie will be busy. Leave it Delta, and catch Otter 8 before it turns.",
    ],
    solution: Correction { start: 77, to: otter, instructions: [:hold(:give_way(heron, :delta))] },
    findings: "Heron 421 never heard Foxtrot, and turned west. Otter 8 lost a word too, but guessed right, and the tower had already caught Petrel 60.",
  }
}
