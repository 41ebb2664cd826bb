// The one frequency that everybody shares, and what gets through on it.
import ./airport { Cell, Place, Position }
import ./phrases { CallSign, Hold, Instruction, Phrase }

// Seconds since the recording began. `end` isn't included.
pub data Span { start: Int, end: Int }

pub fn Span.has(self, second: Int) -> Bool { @start <= second < @end }

pub fn Span.overlaps(self, other: Span) -> Bool { max(@start, other.start) < min(@end, other.end) }

pub type Speaker = tower | crew(CallSign) | vehicle

pub data Transmission { start: Size, speaker: Speaker, phrases: List<Phrase> }
  where @phrases.size > 0

// The tower puts the call sign first.
pub fn order(start: Size, to: CallSign, instructions: [Instruction]) -> Transmission {
  var phrases: List<Phrase> = [:call_sign(to)]
  phrases.extend(instructions.map(given => Phrase.instruction(given)))
  Transmission { start, speaker: :tower, phrases }
}

pub fn request(start: Size, from: CallSign, place: Str) -> Transmission {
  Transmission {
    start,
    speaker: :crew(from),
    phrases: [:call_sign(from), :remark(place), :request_taxi],
  }
}

pub fn stand_by(start: Size, to: CallSign) -> Transmission {
  Transmission { start, speaker: :tower, phrases: [:call_sign(to), :remark("stand by")] }
}

pub fn chatter(start: Size, speaker: Speaker, words: Str) -> Transmission {
  Transmission { start, speaker, phrases: words.split_text(", ").map(part => Phrase.remark(part)) }
}

// Who the tower is calling. It's none for anyone else's call, and for one to all stations.
pub fn Transmission.addressee(self) -> CallSign? {
  if @speaker is :tower and @phrases.first() is some(:call_sign(called)) { called } else { none }
}

// What a call from the tower tells one crew to do.
pub data Order { to: CallSign, instructions: List<Instruction> }

// The order in this call. "Stand by" has none, though it has an addressee.
pub fn Transmission.as_order(self) -> Order? {
  to = try @addressee()
  instructions = phrases.instructions_in(@phrases)
  if instructions.is_empty() { none } else { Order { to, instructions } }
}

pub fn Order.destination(self) -> Place? { phrases.destination_in(@instructions) }

pub fn Order.hold(self) -> Hold? { phrases.hold_in(@instructions) }

// The way that a crew would go from there if it heard every word. It's none if the order gives no
// route, or one that can't be followed.
pub fn Order.route_from(self, position: Position) -> List<Cell>? {
  airport.route(position, try @destination(), phrases.taxiways_in(@instructions))
}

// The call as it was spoken, whatever was heard of it.
pub fn Transmission.words(self) -> Text {
  var text = ""
  for at, phrase in @phrases {
    words = phrase.words(@phrases.get(at - 1))
    if at > 0 { text += phrases.separator_before(words) }
    text += words
  }

  text
}

pub fn Transmission.seconds(self) -> Size { @phrases.sum(phrase => phrase.seconds()) }

pub fn Transmission.end(self) -> Size { @start + @seconds() }

pub fn Transmission.span(self) -> Span { Span { start: @start, end: @end() } }

pub fn Transmission.phrase_span(self, index: Size) -> Span {
  start = @start + @phrases[..index].sum(phrase => phrase.seconds())
  Span { start, end: start + @phrases[index].seconds() }
}

// For a moment one crew's receiver hears nothing. The tower's recording doesn't show it.
pub data Fade { crew: CallSign, span: Span }

// The second at which a call's phrase begins, or at which the call ends if it has no more.
pub spec fn begins(call: Transmission, phrase: Int) -> Int {
  call.start + call.phrases[..phrase.clamp(0, call.phrases.size)].sum(earlier => earlier.seconds())
}

pub spec fn is_on_air(call: Transmission, second: Int) -> Bool {
  call.start <= second < begins(call, call.phrases.size)
}

spec fn is_anyone_else_talking(second: Int, air: [Transmission], index: Size) -> Bool {
  any other, call in air { other != index and is_on_air(call, second) }
}

spec fn is_fading(second: Int, listener: CallSign, fades: [Fade]) -> Bool {
  any fade in fades {
    fade.crew == listener and fade.span.start <= second < fade.span.end
  }
}

// The phrases of air[index] during which nobody else talks, and the listener has no fade.
pub spec fn what_gets_through(
  listener: CallSign,
  air: [Transmission],
  index: Size,
  fades: [Fade],
) -> [Phrase] {
  call = air.get(index) else return []
  range_list(0, call.phrases.size)
    .filter(at => is_clear(at, listener, air, index, fades))
    .map(at => call.phrases[at])
}

spec fn is_clear(
  phrase: Int,
  listener: CallSign,
  air: [Transmission],
  index: Size,
  fades: [Fade],
) -> Bool {
  call = air.get(index) else return false
  every second in begins(call, phrase)..begins(call, phrase + 1) {
    not is_anyone_else_talking(second, air, index) and not is_fading(second, listener, fades)
  }
}

// Whether anyone else is talking during this part of air[index].
pub fn is_stepped_on(air: [Transmission], index: Size, part: Span) -> Bool {
  claim result == any second in part.start..part.end { is_anyone_else_talking(second, air, index) }

  for other, transmission in air {
    if other != index and transmission.span().overlaps(part) {
      prove is_anyone_else_talking(max(transmission.start, part.start), air, index)
      return true
    }
  }

  false
}

fn has_faded(listener: CallSign, fades: [Fade], part: Span) -> Bool {
  claim result == any second in part.start..part.end { is_fading(second, listener, fades) }

  prove every fade in fades {
    if fade.crew == listener and fade.span.overlaps(part) {
      is_fading(max(fade.span.start, part.start), listener, fades)
    }
  }

  fades.any(fade => fade.crew == listener and fade.span.overlaps(part))
}

// The phrases of air[index] that reach one crew.
pub fn heard_by(
  listener: CallSign,
  air: [Transmission],
  index: Size,
  fades: [Fade],
) -> List<Phrase> {
  // The radio loses just the phrases that were talked over or faded, and keeps the rest in order.
  claim result == what_gets_through(listener, air, index, fades)

  var heard = List<Phrase>()
  for at, phrase in air[index].phrases {
    invariant heard
      == range_list(0, at)
        .filter(done => is_clear(done, listener, air, index, fades))
        .map(done => air[index].phrases[done])

    span = air[index].phrase_span(at)

    // These are the very seconds that `is_clear` looks at.
    prove span.start == begins(air[index], at) and span.end == begins(air[index], at + 1)
    if not has_faded(listener, fades, span) and not is_stepped_on(air, index, span) {
      heard.push(phrase)
    }
  }

  heard
}
