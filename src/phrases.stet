// What can be said on the radio, how it's worded, and how long it takes.
import ./airport { Place, Taxiway }

pub table Airline | title: Str {
  heron           | "Heron"
  puffin          | "Puffin"
  petrel          | "Petrel"
  otter           | "Otter"
  badger          | "Badger"
}

pub data CallSign { airline: Airline, number: Size }

pub CallSign is Shown {
  fn text(self) -> Text { "{@airline.title} {@number}" }
}

// Two call signs are easy to confuse if they have the same digits, in any order.
pub fn CallSign.sounds_like(self, other: CallSign) -> Bool {
  "{@number}".bytes.sorted() == "{other.number}".bytes.sorted()
}

pub type Hold =
  | position
  | short_of(Taxiway)
  | give_way(CallSign, Taxiway)  // hold short of the taxiway until that aircraft has gone by

pub type Instruction = taxi_to(Place) | via(Taxiway) | hold(Hold) | resume

// A phrase is heard whole or not at all.
pub type Phrase =
  | call_sign(CallSign)
  | instruction(Instruction)
  | request_taxi
  | say_again
  | unable
  | remark(Text)  // talk that no crew acts on

const remark_letters_per_second = 14

pub fn Phrase.seconds(self) -> Size {
  claim result >= 1  // A phrase that took no time could never be talked over.

  match self {
    :instruction(:via(_) | :hold(:position) | :resume) | :request_taxi | :say_again | :unable => 1
    :call_sign(_) | :instruction(:taxi_to(_) | :hold(:short_of(_))) => 2
    :instruction(:hold(:give_way(_, _))) => 3
    :remark(words) => 1 + words.size / remark_letters_per_second
  }
}

// `previous` is the phrase before this one, since only a route's first taxiway gets a "via".
pub fn Phrase.words(self, previous: Phrase?) -> Text {
  match self {
    :call_sign(call_sign) => "{call_sign}"
    :instruction(:taxi_to(place)) => "taxi to {place.title}"
    :instruction(:via(taxiway)) if previous is some(:instruction(:via(_))) => "{taxiway.title}"
    :instruction(:via(taxiway)) => "via {taxiway.title}"
    :instruction(:hold(:position)) => "hold position"
    :instruction(:hold(:short_of(taxiway))) => "hold short of {taxiway.title}"
    :instruction(:hold(:give_way(traffic, taxiway))) => "give way to {traffic} at {taxiway.title}"
    :instruction(:resume) => "continue taxi"
    :request_taxi => "request taxi"
    :say_again => "say again, Tower"
    :unable => "unable"
    :remark(words) => words
  }
}

// What sets a phrase's words off from the last one's.
pub fn separator_before(words: Str) -> Text {
  if words.starts_with("via ") { " " } else { ", " }
}

pub fn instructions_in(phrases: [Phrase]) -> List<Instruction> {
  // Crews' readbacks are made of this, so it mustn't add, lose, repeat or reorder an instruction.
  claim result.map(given => Phrase.instruction(given))
    == phrases.filter(phrase => phrase is :instruction(_))

  phrases.filter_map(phrase => if phrase is :instruction(given) { given } else { none })
}

pub fn destination_in(instructions: [Instruction]) -> Place? {
  claim if instructions.first_where(given => given is :taxi_to(_)) is some(:taxi_to(first)) {
    result == first
  } else {
    result is none
  }

  for instruction in instructions {
    if instruction is :taxi_to(place) { return place }
  }

  none
}

pub fn hold_in(instructions: [Instruction]) -> Hold? {
  claim if instructions.first_where(given => given is :hold(_)) is some(:hold(first)) {
    result == first
  } else {
    result is none
  }

  for instruction in instructions {
    if instruction is :hold(hold) { return hold }
  }

  none
}

pub fn taxiways_in(instructions: [Instruction]) -> List<Taxiway> {
  claim result.map(taxiway => Instruction.via(taxiway))
    == instructions.filter(given => given is :via(_))

  instructions.filter_map(given => if given is :via(taxiway) { taxiway } else { none })
}

pub fn taxi(to: Place, via: [Taxiway]) -> List<Instruction> {
  var instructions: List<Instruction> = [:taxi_to(to)]
  for taxiway in via { instructions.push(:via(taxiway)) }
  instructions
}

expect CallSign { airline: :heron, number: 421 }.sounds_like(CallSign {
  airline: :otter,
  number: 412,
})

expect not CallSign { airline: :heron, number: 421 }.sounds_like(CallSign {
  airline: :heron,
  number: 42,
})
