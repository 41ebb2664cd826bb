import ./morning { Flight }
import ./samples { heron }

// Seconds 10 to 17 are free. The spans are out of order, and two of them overlap.
const busy = [
  Span { start: 30, end: 35 },
  Span { start: 18, end: 20 },
  Span { start: 0, end: 10 },
  Span { start: 2, end: 4 },
]

test "a call may fill a gap exactly, but not by a second more" {
  expect refusal(busy, 10, 8) is none
  expect refusal(busy, 10, 9) == :too_long(9, 8)
  expect refusal(busy, 11, 8) == :too_long(8, 7)
}

test "a call can't start while anyone is talking, or after the recording's last call" {
  expect refusal(busy, each(0, 4, 9, 18, 34), 1) == :frequency_busy
  expect refusal(busy, each(35, 1_000_000), 1) == :too_late
  expect refusal([], 0, 1) == :too_late
}

test "a correction is replayed only if its readback fits too" {
  script = Script {
    flights: [Flight { call_sign: heron, from: :gate_1, to: :cargo }],
    calls: [Transmission { start: 8, speaker: :vehicle, phrases: [:remark("radio check")] }],
  }

  fix = Correction { start: 0, to: heron, instructions: [:taxi_to(:cargo)] }
  original = Morning.new(script)
  expect not original.ends_well() and replay(original, fix).ends_well()
  expect replay(original, Correction { ..fix, start: 1 }) fails :too_long(8, 7)
}
