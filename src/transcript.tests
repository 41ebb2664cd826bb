import ./phrases { taxi }
import ./radio { order }
import ./samples { heron, otter }

fn printed(air: [Transmission]) -> List<Text> {
  lines(air).map(line => "{clock(line.span.start)} {line.voice()} {line.text()}")
}

test "calls are worded as a controller would, with the gaps that are worth using" {
  air = [
    order(5, heron, taxi(:runway, [:alpha, :delta]) + [:hold(:short_of(:bravo))]),
    order(19, heron, [:resume]),
    order(61, otter, [:hold(:give_way(heron, :echo))]),
  ]
  expect printed(air) == [
    "0:05 TOWER Heron 421, taxi to Runway 9 via Alpha, Delta, hold short of Bravo",
    "0:13  quiet for 6 s",
    "0:19 TOWER Heron 421, continue taxi",
    "0:22  quiet for 39 s",
    "1:01 TOWER Otter 8, give way to Heron 421 at Echo",
  ]
  expect [0, 12, 13, 99].map(second => line_at(lines(air), second)) == [0, 0, 1, 4]
}

test "an order that nobody talks over is recorded just as it was spoken" (
  to: CallSign,
  instructions: List<phrases.Instruction>,
) {
  call = order(0, to, instructions)
  expect text_of(recorded([call], 0)) == call.words()
}

test "an overlap puts the tower's words in brackets, and turns a crew's into noise" {
  air = [
    order(0, heron, taxi(:cargo, [:delta])),
    Transmission { start: 4, speaker: :crew(otter), phrases: [:call_sign(otter), :request_taxi] },
  ]
  expect printed(air)
    == ["0:00 TOWER Heron 421, taxi to Cargo [via Delta]", "0:04 pilot ▒▒▒▒▒▒▒▒ request taxi"]
}
