// The one frequency that everybody shares, and what gets through on it.
import ./phrases { CallSign, Instruction, Phrase }

// Seconds since the recording began. `end` isn't included.
pub data Span { start: Int, end: Int }

pub fn Span.has(self, second: Int) -> Bool { @start <= second < @end }

pub fn Span.overlaps(self, other: Span) -> Bool { max(@start, other.start) < min(@end, other.end) }

pub type Speaker = tower | crew(CallSign) | vehicle

pub data Transmission { start: Size, speaker: Speaker, phrases: List<Phrase> }

// The tower puts the call sign first.
pub fn order(start: Size, to: CallSign, instructions: [Instruction]) -> Transmission {
  var phrases: List<Phrase> = [:call_sign(to)]
  phrases.extend(instructions.map(given => Phrase.instruction(given)))
  Transmission { start, speaker: :tower, phrases }
}

// Who the tower is calling. It's none for anyone else's call, and for one to all stations.
pub fn Transmission.addressee(self) -> CallSign? {
  if @speaker is :tower and @phrases.first() is some(:call_sign(called)) { called } else { none }
}

pub fn Transmission.seconds(self) -> Size { @phrases.sum(phrase => phrase.seconds()) }

pub fn Transmission.end(self) -> Size { @start + @seconds() }

pub fn Transmission.span(self) -> Span { Span { start: @start, end: @end() } }

pub fn Transmission.phrase_span(self, index: Size) -> Span {
  start = @start + @phrases[..index].sum(phrase => phrase.seconds())
  Span { start, end: start + @phrases[index].seconds() }
}

// For a moment one crew's receiver hears nothing. The tower's recording doesn't show it.
pub data Fade { crew: CallSign, span: Span }

// Whether anyone else is talking during this part of air[index].
pub fn is_stepped_on(air: [Transmission], index: Size, part: Span) -> Bool {
  for other, transmission in air {
    if other != index and transmission.span().overlaps(part) { return true }
  }

  false
}

// The phrases of air[index] that reach one crew.
pub fn heard_by(
  listener: CallSign,
  air: [Transmission],
  index: Size,
  fades: [Fade],
) -> List<Phrase> {
  // The radio loses phrases, but never makes one up.
  claim every phrase in result { air[index].phrases.has(phrase) }

  var heard = List<Phrase>()
  for at, phrase in air[index].phrases {
    span = air[index].phrase_span(at)
    has_faded = fades.any(fade => fade.crew == listener and fade.span.overlaps(span))
    if not has_faded and not is_stepped_on(air, index, span) { heard.push(phrase) }
  }

  heard
}
