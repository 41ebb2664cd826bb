// The ways in which one order of a sound script can be misheard. Each only adds to the script, or
// renames a flight, so to undo one is just to leave it out.
import ./crew
import ./morning { Morning, Script }
import ./phrases { CallSign, Phrase }
import ./radio { Fade, Order, Transmission }
import ./traffic
import ./transcript

pub type Kind = fade | words_talked_over | call_sign_talked_over | similar_call_sign

// It goes by positions and not by names, since another mix-up may rename a flight.
pub data MixUp {
  kind: Kind,
  order: Size,   // among the script's calls
  phrase: Size,  // the one that's lost or mistaken
  misled: Size,  // among the script's flights
}

// Every mix-up that could befall the script, whether or not it would do any harm.
pub fn possible_in(script: Script) -> List<MixUp> {
  var found = List<MixUp>(), waiting = List<Size>()
  for at, call in script.calls {
    if call.speaker is :crew(own) { waiting.push(script.flight_called(own)) }
    order = call.as_order() else continue
    called = script.flight_called(order.to)

    // A crew that missed its first order would just stay where it was.
    if not waiting.has(called) {
      found.push(MixUp { kind: :call_sign_talked_over, order: at, phrase: 0, misled: called })
    }

    waiting.retain(flight => flight != called)
    for other in waiting {
      if could_take(script, other, order) {
        found.push(MixUp { kind: :similar_call_sign, order: at, phrase: 0, misled: other })
      }
    }

    // A crew that missed the first instruction would ask the tower to say again.
    for phrase in 2..call.phrases.size {
      for kind in [Kind.fade, :words_talked_over] {
        found.push(MixUp { kind, order: at, phrase, misled: called })
      }
    }
  }

  found
}

// Whether a crew that's waiting for a route could follow this one, if it had a similar call sign.
// A morning has at most one such pair, since a second would give the cause away.
fn could_take(script: Script, flight: Size, order: Order) -> Bool {
  taker = script.flights[flight]
  if order.hold() is some(:give_way(named, _)) and named == taker.call_sign { return false }

  names = script.flights.map(one => one.call_sign)
  names.all(name => names.count(other => other.sounds_like(name)) == 1)
    and order.route_from(taker.from.start()) is not none
}

// The order that it spoils.
pub fn MixUp.order_in(self, script: Script) -> Order {
  script.calls[@order].as_order() else panic("a mix-up is in a call that's no order")
}

// The script with this mix-up in it.
pub fn MixUp.added_to(self, take script: Script) -> Script {
  (span, own) = (script.calls[@order].phrase_span(@phrase), script.flights[@misled].call_sign)
  match @kind {
    :fade => script.fades.push(Fade { crew: own, span })
    :words_talked_over => script.calls.push(interruption(span.start, span.end))
    :call_sign_talked_over => script.calls.push(interruption(span.start - 1, span.end))
    :similar_call_sign => {
      called = @order_in(script).to
      rename(edit script, own, traffic.sound_alike(called, own.airline))
    }
  }

  script
}

// A driver talks for just these seconds. The recording has only noise for it.
fn interruption(start: Size, end: Size) -> Transmission {
  radio.chatter(start, :vehicle, remark_lasting(end - start))
}

// An order's longest phrase takes 3 s, and so does a call sign with the second before it.
type InterruptionSeconds = Int where 1 <= it <= 3

// A remark's time on the air goes by its length, so each of these is worded to take just so long.
table remark_lasting(seconds: InterruptionSeconds) -> Str {
  1 => "ahem"
  2 => "is this thing on?"
  3 => "has anybody seen my other glove?"
}

fn rename(edit script: Script, from: CallSign, to: CallSign) {
  for edit flight in script.flights {
    if flight.call_sign == from { flight.call_sign = to }
  }

  for edit fade in script.fades {
    if fade.crew == from { fade.crew = to }
  }

  for edit call in script.calls {
    speaker = if call.speaker == :crew(from) { radio.Speaker.crew(to) } else { call.speaker }
    said = call.phrases.map(phrase => match phrase {
      :call_sign(named) if named == from => Phrase.call_sign(to)
      :instruction(:hold(:give_way(named, at))) if named == from =>
        Phrase.instruction(:hold(:give_way(to, at)))
      else => phrase
    })

    call = Transmission { start: call.start, speaker, phrases: said }
  }
}

// Whether these mix-ups spoil their orders' readbacks, and all else on the radio goes by the book:
// each other order is read back word for word, and no crew talks or is called off the frequency.
pub fn are_all_that_went_wrong(mix_ups: [MixUp], played: Morning) -> Bool {
  for index, call in played.script.calls {
    order = call.as_order() else continue
    is_spoiled = mix_ups.any(mix_up => mix_up.order == index)
    if is_read_back(order, call.end(), played) == is_spoiled { return false }
  }

  played.air.all(call => {
    party = if call.speaker is :crew(own) { own } else { call.addressee() else return true }
    [call.start, call.end()].all(second => played.moments[second].is_on_frequency(party))
  })
}

// Whether just one crew answers, and says all that the tower did.
fn is_read_back(order: Order, ended: Size, played: Morning) -> Bool {
  whole = crew.Reply.readback(order.instructions).phrases(order.to)
  answers = played.air.filter(call => 0 <= call.start - ended <= morning.hesitation)
  answers.map(answer => answer.phrases) == [whole]
}

// What happened, in a sentence. The script is one that has this mix-up in it.
pub fn MixUp.account(self, script: Script) -> Text {
  (order, own) = (script.calls[@order], script.flights[@misled].call_sign)
  words = order.phrases[@phrase].words(order.phrases.get(@phrase - 1))
  what = match @kind {
    :fade => "{own}'s receiver faded, and its crew lost “{words}”"
    :words_talked_over => "a truck talked over the tower, and {own} lost “{words}”"
    :call_sign_talked_over => "a truck talked over the call sign “{words}”, so {own} missed it all"
    :similar_call_sign => "{own} was waiting for a route, and took the one for “{words}”"
  }

  "In the order at {transcript.clock(order.start)}, {what}."
}
