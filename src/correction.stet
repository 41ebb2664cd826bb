// The player's one call, and the rule that it has to fit a free gap on the radio.
import ./morning { Morning, Script }
import ./phrases { CallSign, Instruction }
import ./radio { Span, Transmission }

pub data Correction { start: Size, to: CallSign, instructions: List<Instruction> }

pub type Refusal = frequency_busy | too_late | too_long(needed: Int, free: Int)

pub fn Correction.transmission(self) -> Transmission { radio.order(@start, @to, @instructions) }

// The readback has the same phrases as the call, so it takes as long again.
pub fn Correction.seconds_needed(self) -> Int { 2 * @transmission().seconds() }

pub fn Correction.span(self) -> Span { Span { start: @start, end: @start + @seconds_needed() } }

// The morning with the correction in it. Fails with a Refusal if it doesn't fit.
pub fn replay(original: Morning, correction: Correction) -> Morning {
  // Neither the call nor the time that's left for its readback overlaps anything on the recording.
  claim if succeeds {
    every other in original.air {
      not other.span().overlaps(Span {
        start: correction.start,
        end: correction.transmission().end() + correction.transmission().seconds(),
      })
    }
  }

  if correction.refusal_in(original) is some(reason) { fail reason }
  Morning.new(Script {
    ..original.script,
    calls: original.script.calls + [correction.transmission()],
  })
}

pub fn Correction.refusal_in(self, original: Morning) -> Refusal? {
  refusal(original.busy_spans(), @start, @seconds_needed())
}

// Why the frequency can't be had for `needed` seconds from `start`, or none if it can.
pub fn refusal(busy: [Span], start: Size, needed: Int) -> Refusal? {
  require needed > 0

  // A call that's allowed shares no second with anyone else's.
  claim if result is none {
    every second in start..start + needed {
      every span in busy { not (span.start <= second < span.end) }
    }
  }

  // A call that's clear of all the others is allowed, unless it comes after the last of them.
  claim if busy.all(span => span.end <= start or start + needed <= span.start)
      and busy.all(span => span.start <= span.end)
      and busy.any(span => start < span.start) {
    result is none
  }

  if busy.any(span => span.has(start)) { return :frequency_busy }
  next = busy.filter(span => span.start > start).min_by(span => span.start) else return :too_late
  free = next.start - start
  if needed > free { :too_long(needed, free) } else { none }
}
