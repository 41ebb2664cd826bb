// Finds a numbered morning, by making up sound ones until a mix-up turns one into a good puzzle.
// A sound morning has no mix-up in it yet, and everyone gets there.
//
// Players pass these numbers around, so each must keep its morning. Any change to what's drawn, or
// to what's accepted, gives them others. Draw only with `below` and `shuffle`, whose results are
// the same on every machine and in every release of Stet.
import random { Rng }
import ./airport { Position }
import ./correction { Correction }
import ./mix_up { Kind, MixUp }
import ./morning { Morning, Script }
import ./schedule
import ./solver
import ./traffic { Number }

// The standoff's report is over by this second.
const latest_report = 180

const first_with_harmless_mix_up = 600

// The script has the mix-ups in it.
pub data Puzzle { script: Script, cause: MixUp, harmless: MixUp?, solution: Correction }

pub fn find(number: Number) -> Puzzle uses nothing {
  var rng = random.new(number)
  line_ups = traffic.line_ups_for(number)

  // In some mornings two call signs sound alike, though nobody confuses them.
  var names = traffic.call_signs(edit rng, traffic.aircraft_in(number))
  if rng.below(4) == 0 { names[1] = traffic.sound_alike(names[0], names[1].airline) }

  // In some, it mustn't do just to say the order again. In many of the rest it won't either.
  must_be_hard = rng.below(4) == 0
  loop {
    rng.shuffle(edit names)
    journeys = line_ups[rng.below(line_ups.size)]
    sound = schedule.draw(edit rng, journeys, names) else continue
    if puzzle_from(edit rng, number, sound, must_be_hard) is some(found) { return found }
  }
}

fn puzzle_from(edit rng: Rng, number: Number, sound: Morning, must_be_hard: Bool) -> Puzzle? {
  if not mix_up.are_all_that_went_wrong([], sound) { return none }
  for cause in likely_causes(edit rng, sound.script) {
    var original = Morning.new(cause.added_to(copy sound.script)), harmless: MixUp? = none
    if not is_standoff(original, [cause]) { continue }
    if number >= first_with_harmless_mix_up {
      extra = harmless_beside(edit rng, cause, sound.script, original) else continue
      (original, harmless) = (Morning.new(extra.added_to(original.script)), extra)
    }

    if must_be_hard and solver.can_just_repeat(original, cause.order_in(original.script)) {
      continue
    }

    went_wrong = original.script.calls[cause.order]
    solution = solver.winning_call(original, went_wrong.start) else continue
    return Puzzle { script: original.script, cause, harmless, solution }
  }

  none
}

// A mix-up in another order, which strands nobody by itself, and leaves the standoff as it is.
fn harmless_beside(edit rng: Rng, cause: MixUp, sound: Script, caused: Morning) -> MixUp? {
  var others = mix_up.possible_in(caused.script).filter(other => other.order != cause.order)
  rng.shuffle(edit others)

  // Lost words come last, since some word can nearly always be spared.
  others.sort_by(other => other.kind is :fade | :words_talked_over)
  for other in others {
    both = Morning.new(other.added_to(copy caused.script))
    is_harmless = is_standoff(both, [cause, other])
      and standoff_in(both) == standoff_in(caused)
      and Morning.new(other.added_to(copy sound)).ends_well()
    if is_harmless { return other }
  }

  none
}

// Which flights end nose to nose, and where.
fn standoff_in(played: Morning) -> List<(Size, Position)> {
  ending = played.final_aircraft()
  played.nose_to_nose().map(flight => (flight, ending[flight].position))
}

// The mix-ups that are worth trying. Lost words bring about a standoff far more often than a call
// sign does, so each way to lose them gets a chance only now and then.
fn likely_causes(edit rng: Rng, sound: Script) -> List<MixUp> {
  var kinds: List<Kind> = [:call_sign_talked_over, :similar_call_sign]
  match rng.below(6) {
    0 => kinds.push(:fade)
    1 => kinds.push(:words_talked_over)
    else => {}
  }

  var likely = mix_up.possible_in(sound).filter(candidate => {
    // A crew that lost Alpha or Bravo would guess it.
    phrase = sound.calls[candidate.order].phrases[candidate.phrase]
    kinds.has(candidate.kind) and phrase is not :instruction(:via(:alpha | :bravo))
  })

  rng.shuffle(edit likely)
  likely
}

// Whether these mix-ups, and no others, leave just two aircraft nose to nose in good time.
fn is_standoff(played: Morning, mix_ups: [MixUp]) -> Bool {
  played.nose_to_nose().size == 2
    and played.air.all(call => call.end() <= latest_report)
    and mix_up.are_all_that_went_wrong(mix_ups, played)
}
