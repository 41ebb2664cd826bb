// Works out from a recording what was misheard. It knows nothing of how the morning was made up.
import ./mix_up { Kind }
import ./morning { Morning, Script }
import ./phrases { CallSign, Phrase }
import ./radio { Transmission }
import ./transcript

pub data Mishearing {
  kind: Kind,
  order: Transmission,
  crew: CallSign,
  // The phrases that the crew lost, or the call sign that it mistook.
  phrases: List<Phrase>,
}

pub fn all_in(played: Morning) -> List<Mishearing> {
  var found = List<Mishearing>()
  for index, order in played.air {
    called = order.addressee() else continue
    if lost(played, index, called) is some(mishearing) { found.push(mishearing) }
    for answer in played.air.filter(call => call.start == order.end() + 2) {
      :crew(crew) = answer.speaker else continue
      if crew != called and answer.phrases[0] is :instruction(_) {
        phrases: List<Phrase> = [:call_sign(called)]
        found.push(Mishearing { kind: :similar_call_sign, order: copy order, crew, phrases })
      }
    }
  }

  found
}

fn lost(played: Morning, index: Size, crew: CallSign) -> Mishearing? {
  order = played.air[index]
  heard = radio.heard_by(crew, played.air, index, played.script.fades)
  if heard == order.phrases { return none }
  kind: Kind = if radio.heard_by(crew, played.air, index, []) == order.phrases {
    :fade
  } else if heard.has(:call_sign(crew)) {
    :words_talked_over
  } else {
    :call_sign_talked_over
  }

  Mishearing { kind, order, crew, phrases: order.phrases.filter(phrase => not heard.has(phrase)) }
}

// The morning with just this undone. A crew that hasn't asked for a route takes nobody else's.
pub fn Mishearing.undone_in(self, take script: Script) -> Morning {
  span = @order.span()
  match @kind {
    :fade => script.fades.retain(fade => not fade.span.overlaps(span))
    :words_talked_over | :call_sign_talked_over =>
      script.calls.retain(call => call == @order or not call.span().overlaps(span))
    :similar_call_sign => script.calls.retain(call => call.speaker != :crew(@crew))
  }

  Morning.new(script)
}

// Whether a reader of the transcript would see nothing wrong: the only answer to the tower's call
// repeats it word for word, with the right call sign. An answer counts even if it's 2 s late, since
// that's when a crew answers someone else's call.
pub fn looks_clean(lines: [transcript.Line], call: Transmission) -> Bool {
  order = lines.first_where(line => line.span == call.span() and line.voice() == "TOWER")
    else panic("a call is missing from the transcript")
  (call_sign, some(words)) = order.text().cut_text(", ") else return false
  answers = lines.filter(line => line.voice() == "pilot" and 0 <= line.span.start - call.end() <= 2)
  answers.map(line => line.text()) == ["{words}, {call_sign}"]
}
