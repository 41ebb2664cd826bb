import ./scenarios

test "a draft warns that a crew is off the frequency just when it won't answer" {
  game = Game.new(scenarios.all[each(0..scenarios.all.size)])
  original = game.morning()
  to = original.script.flights[each(0..original.script.flights.size)].call_sign
  given = each(phrases.Instruction.resume, phrases.Instruction.taxi_to(:cargo))
  for start in 0..=original.last_second() {
    call = Correction { start, to, instructions: [given] }
    replayed = correction.replay(original, call) catch Refusal(_) { continue }
    is_answered = replayed.air.any(answer => {
      answer.speaker == :crew(to) and answer.start == call.transmission().end()
    })

    expect (warning(game, call) == "{to} won't be on this frequency.") == not is_answered
  }
}
