// The recording as the player reads it. The tower is recorded at its microphone, so all of its
// words are there. Everyone else is recorded off the air, so whatever was stepped on is just noise.
import ./phrases { CallSign }
import ./radio { Span, Speaker, Transmission }

pub data Piece {
  text: Text,
  // Set if the text is just a call sign.
  call_sign: CallSign? = none,
  is_stepped_on: Bool = false,
}

// A transmission, or a quiet stretch, which has no speaker.
pub data Line { span: Span, speaker: Speaker?, pieces: List<Piece> }

// The shortest correction takes this long, so a shorter gap isn't worth a line.
const shortest_listed_gap = 6

const noise_per_second = "▒▒▒▒"

pub fn lines(air: [Transmission]) -> List<Line> {
  var all = List<Line>(), quiet_since = 0
  for index, call in air {
    gap = call.start - quiet_since
    if gap >= shortest_listed_gap {
      span = Span { start: quiet_since, end: call.start }
      all.push(Line { span, speaker: none, pieces: [Piece { text: "quiet for {gap} s" }] })
    }

    all.push(Line { span: call.span(), speaker: call.speaker, pieces: recorded(air, index) })
    quiet_since = max(quiet_since, call.end())
  }

  all
}

// What the recording has of air[index].
pub fn recorded(air: [Transmission], index: Size) -> List<Piece> {
  call = air[index]
  var pieces = List<Piece>()
  for at, phrase in call.phrases {
    words = phrase.words(call.phrases.get(at - 1))
    piece = if not radio.is_stepped_on(air, index, call.phrase_span(at)) {
      Piece { text: words, call_sign: if phrase is :call_sign(named) { named } else { none } }
    } else if call.speaker is :tower {
      Piece { text: "[{words}]", is_stepped_on: true }
    } else {
      Piece { text: noise_per_second.repeat(phrase.seconds()), is_stepped_on: true }
    }

    if pieces.last() is some(previous) { pieces.push(Piece { text: separator(previous, piece) }) }
    pieces.push(piece)
  }

  pieces
}

fn separator(before: Piece, after: Piece) -> Text {
  is_noise = [before, after].any(piece => piece.text.starts_with(noise_per_second))
  if is_noise { " " } else { phrases.separator_before(after.text.trim_prefix("[")) }
}

pub fn text_of(pieces: [Piece]) -> Text { pieces.map(piece => piece.text).join("") }

pub fn Line.text(self) -> Text { text_of(@pieces) }

// The second from which a listener knows of the line. A quiet is known only once a call ends it.
pub fn Line.known_from(self) -> Int {
  if @speaker is none { @span.end } else { @span.start }
}

// The recording doesn't say which crew is talking. The player has to go by the call sign.
pub fn Line.voice(self) -> Str {
  match @speaker {
    none => ""
    some(:tower) => "TOWER"
    some(:crew(_)) => "pilot"
    some(:vehicle) => "truck"
  }
}

// The position of the last line that has begun by this second, or of the first if none has.
pub fn line_at(all: [Line], second: Int) -> Size {
  all.find_last_where(line => line.span.start <= second) else 0
}

pub fn clock(second: Int) -> Text { "{second / 60}:{(second % 60).zero_pad(2)}" }
