import ./morning { Morning }
import ./samples { each_of_six, script_of, transcript_of }

test "left alone, each morning ends with just two aircraft nose to nose" {
  original = Morning.new(each_of_six().script)
  expect original.final_aircraft().count(aircraft => aircraft.phase is :nose_to_nose(_, _)) == 2
  expect not original.ends_well()
}

test "each solution fits a gap, and gets every aircraft to its destination" {
  scenario = each_of_six()
  mended = correction.replay(Morning.new(scenario.script), scenario.solution)
  expect mended.ends_well()
  for index, flight in scenario.script.flights {
    expect mended.trail(index, mended.last_second()).last() == flight.to.cell
  }
}

// With nobody else talking, nothing is stepped on, and no crew is waiting for a route.
test "the tower's orders were sound, so the radio is to blame" {
  script = each_of_six().script
  orders = script.calls.filter(call => call.speaker is :tower)
  expect Morning.new(Script { flights: script.flights, calls: orders }).ends_well()
}

// A crew's own calls are scripted, so nothing else keeps them to its time on the frequency.
test "no crew speaks before it has landed, or after it has reached the runway" {
  scenario = each_of_six()
  original = Morning.new(scenario.script)
  morning = if each(false, true) {
    correction.replay(original, scenario.solution)
  } else {
    original
  }

  for call in morning.air {
    :crew(own) = call.speaker else continue
    expect morning.moments[call.start].aircraft.any(one => {
      one.crew.call_sign == own and one.phase is not :landing(_) | :departed(_)
    })
  }
}

test "First Light's clue is a readback that's a word short" {
  expect transcript_of(script_of("First Light")).contains("""
    Otter 8, taxi to Runway 9 via Alpha, Charlie, Bravo
    taxi to Runway 9 via Alpha, Bravo, Otter 8
    """)
}

test "Stepped On's clue is an overlap" {
  expect transcript_of(script_of("Stepped On")).contains("""
    Petrel 305, taxi to Cargo via Alpha, [give way to Badger 7 at Delta]
    ▒▒▒▒▒▒▒▒▒▒▒▒
    taxi to Cargo via Alpha, Petrel 305
    """)
}

test "Two Herons' clue is a second readback, with the other call sign" {
  expect transcript_of(script_of("Two Herons")).contains("""
    Heron 421, taxi to Gate 1 via Bravo, Delta, Alpha
    taxi to Gate 1 ▒▒▒▒ ▒▒▒▒ ▒▒▒▒ ▒▒▒▒▒▒▒▒
    ▒▒▒▒▒▒▒▒ ▒▒▒▒ ▒▒▒▒ ▒▒▒▒ Heron 412
    """)
}

test "No Answer's clue is an order with no readback" {
  expect transcript_of(script_of("No Answer")).contains("""
    [Petrel 305], taxi to Cargo via Delta, Foxtrot
    quiet for 6 s
    Puffin 60, taxi to Gate 2
    """)
}

test "Say Again, Tower's clue is a question from nobody" {
  expect transcript_of(script_of("Say Again, Tower")).contains("""
    Badger 7, taxi to Cargo via Bravo, Foxtrot, Alpha
    say again, Tower ▒▒▒▒▒▒▒▒
    """)
}

test "Rush Hour has two short readbacks, and only the first matters" {
  var script = script_of("Rush Hour")
  expect transcript_of(script).contains("\ntaxi to Gate 1 via Bravo, Alpha, Heron 421")
  expect transcript_of(script).contains("\ntaxi to Cargo via Delta, Foxtrot, Alpha, Otter 8")
  script.fades.retain(lost => lost.crew != heron)
  expect Morning.new(script).ends_well()
}
