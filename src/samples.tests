// Helpers with the call signs, calls and mornings that many tests use.
import ./morning { Morning, Script }
import ./numbered
import ./phrases { CallSign }
import ./radio { Transmission }
import ./scenarios { Scenario }
import ./transcript

pub const heron = CallSign { airline: :heron, number: 421 }
pub const twin = CallSign { airline: :heron, number: 412 }  // It sounds like `heron`.
pub const otter = CallSign { airline: :otter, number: 8 }

// A driver is on the air for just that second.
pub fn cough(start: Size) -> Transmission { radio.chatter(start, :vehicle, "ahem") }

// Has a test run for each of the six written mornings.
pub fn each_of_six() -> Scenario { scenarios.all[each(0..scenarios.all.size)] }

// The same, and for a numbered morning of each size.
pub fn each_of_nine() -> Scenario {
  if each(false, true) { numbered.scenario(each(1, 417, 600)) } else { each_of_six() }
}

pub fn script_of(title: Str) -> Script {
  scenarios.all.first_where(one => one.title == title)?.script else panic("there's no {title}")
}

// The words of the script's recording, a line at a time.
pub fn transcript_of(script: Script) -> Text {
  transcript.lines(Morning.new(script).air).map(line => line.text()).join("\n")
}
