// A correction that's being put together, one key at a time.
import ./airport { Place, Taxiway }
import ./correction { Correction }
import ./phrases { CallSign, Instruction }

// Each case holds what has been chosen so far, and is named for what's to be chosen next.
pub type Draft =
  | crew
  | instruction(CallSign)
  | destination(CallSign)
  | route(CallSign, Place, List<Taxiway>)
  | hold_line(CallSign)
  | traffic(CallSign)
  | junction(CallSign, CallSign)
  | finished(CallSign, Instruction)

pub data Choice { key: Char, label: Text, next: Draft }

const destinations: [(Char, Place); 5] = [
  ('1', :gate_1),
  ('2', :gate_2),
  ('3', :gate_3),
  ('c', :cargo),
  ('r', :runway),
]

// A flight's key is the number that it has on the map.
pub fn flight_key(flight: Size) -> Char {
  require flight < 9

  Char(u8('1' + flight))
}

pub fn Draft.choices(self, flights: [CallSign]) -> List<Choice> {
  match self {
    :crew => flight_choices(flights, none, to => :instruction(to))
    :instruction(to) => [
      Choice { key: 't', label: "taxi to", next: :destination(to) },
      Choice { key: 'g', label: "give way", next: :traffic(to) },
      Choice { key: 's', label: "hold short", next: :hold_line(to) },
      Choice { key: 'p', label: "hold position", next: :finished(to, :hold(:position)) },
      Choice { key: 'c', label: "continue taxi", next: :finished(to, :resume) },
    ]
    :destination(to) => destinations.map(((key, place)) => Choice {
      key,
      label: place.title,
      next: :route(to, place, []),
    })
    :route(to, place, via) => taxiway_choices(via.last(), next => :route(to, place, via + [next]))
    :hold_line(to) => taxiway_choices(none, taxiway => :finished(to, :hold(:short_of(taxiway))))
    :traffic(to) => flight_choices(flights, to, traffic => :junction(to, traffic))
    :junction(to, traffic) =>
      taxiway_choices(none, taxiway => :finished(to, :hold(:give_way(traffic, taxiway))))
    :finished(_, _) => []
  }
}

fn flight_choices(
  flights: [CallSign],
  left_out: CallSign?,
  next: fn(CallSign) -> Draft,
) -> List<Choice> {
  var choices = List<Choice>()
  for index, flight in flights {
    if flight != left_out {
      choices.push(Choice { key: flight_key(index), label: "{flight}", next: next(flight) })
    }
  }

  choices
}

fn taxiway_choices(left_out: Taxiway?, next: fn(Taxiway) -> Draft) -> List<Choice> {
  offered = Taxiway.all.filter(taxiway => taxiway != left_out)
  offered.map(taxiway => Choice { key: taxiway.letter, label: taxiway.title, next: next(taxiway) })
}

// The call that the draft makes, or none if it needs another choice first.
pub fn Draft.correction(self, start: Size) -> Correction? {
  match self {
    :route(to, place, via) => Correction { start, to, instructions: phrases.taxi(place, via) }
    :finished(to, instruction) => Correction { start, to, instructions: [instruction] }
    :crew | :instruction(_) | :destination(_) | :hold_line(_) | :traffic(_) | :junction(_, _) =>
      none
  }
}

// The words so far.
pub fn Draft.words(self) -> Text {
  match self {
    :crew => "…"
    :instruction(to) => "{to}, …"
    :destination(to) => "{to}, taxi to …"
    :route(to, place, []) => "{to}, taxi to {place.title}"
    :route(to, place, via) =>
      "{to}, taxi to {place.title} via {via.map(taxiway => taxiway.title).join(", ")}"
    :hold_line(to) => "{to}, hold short of …"
    :traffic(to) => "{to}, give way to …"
    :junction(to, traffic) => "{to}, give way to {traffic} at …"
    :finished(to, instruction) => "{to}, {phrases.Phrase.instruction(instruction).words(none)}"
  }
}

pub fn Draft.prompt(self) -> Str {
  match self {
    :crew => "Who are you calling?"
    :instruction(_) => "What should they do?"
    :destination(_) => "Where to?"
    :hold_line(_) | :junction(_, _) => "Which taxiway should they keep off?"
    :traffic(_) => "Who goes first?"
    :route(_, _, _) => "Add a taxiway, or press Enter."
    :finished(_, _) => "Press Enter."
  }
}
