// A numbered morning as the player meets it, with its title, briefing, hints and findings.
import ./puzzle
import ./scenarios { Scenario }
import ./traffic { Number }
import ./transcript

// It's the same for every number, so it can give nothing away.
pub const briefing = "Another day, and the same fog. A number always gives the same morning, so you can pass it to a friend."

pub fn title(number: Number) -> Text { "Morning {number}" }

pub fn scenario(number: Number) -> Scenario uses nothing {
  found = puzzle.find(number)
  var findings = found.cause.account(found.script)
  if found.harmless is some(other) {
    findings += " That was the cause. The other mix-up was harmless. {other.account(found.script)}"
  }

  went_wrong = found.script.calls[found.cause.order]
  Scenario {
    title: title(number),
    briefing,
    script: found.script,
    hints: [
      "The order that went wrong is at {transcript.clock(went_wrong.start)}.",
      "The crew to call is {found.solution.to}.",
    ],
    solution: found.solution,
    findings,
  }
}
