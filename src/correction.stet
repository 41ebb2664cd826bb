// The player's one call, and the rule that it has to fit a free gap on the radio.
import ./morning { Morning, Script }
import ./phrases { CallSign, Instruction }
import ./radio { Span, Transmission }

pub data Correction { start: Size, to: CallSign, instructions: List<Instruction> }

pub type Refusal = frequency_busy | too_late | too_long(needed: Int, free: Int)

pub fn Correction.transmission(self) -> Transmission { radio.order(@start, @to, @instructions) }

// The readback has the same phrases as the call, so it takes as long again.
pub fn Correction.seconds_needed(self) -> Int { 2 * @transmission().seconds() }

pub fn Correction.span(self) -> Span { Span { start: @start, end: @start + @seconds_needed() } }

// Whether nobody is talking during the call, or for as long again after it.
pub spec fn Correction.fits(self, air: [Transmission]) -> Bool {
  length = radio.begins(@transmission(), @transmission().phrases.size) - @start
  every second in @start..@start + 2 * length {
    every other in air { not radio.is_on_air(other, second) }
  }
}

// Whether `replayed` is the script with this call added, and no other change.
pub spec fn Correction.is_only_change(self, script: Script, replayed: Script) -> Bool {
  replayed.flights == script.flights
    and replayed.fades == script.fades
    and replayed.calls == script.calls + [@transmission()]
}

// The morning with the correction in it. Fails with a Refusal if it doesn't fit.
pub fn replay(original: Morning, correction: Correction) -> Morning {
  // The rule: a call is replayed just when it fits, and the recording's last call is still to come.
  spec is_in_gap =
    correction.fits(original.air) and original.air.any(other => correction.start < other.start)
  claim if succeeds {
    is_in_gap and correction.is_only_change(original.script, result.script)
  }

  claim if is_in_gap { succeeds }

  // Neither the call nor the time that's left for its readback overlaps anything on the recording.
  // This says so without `fits`, to guard against a slip in that, on which Game's claims rest too.
  claim if succeeds {
    every other in original.air {
      not other.span().overlaps(Span {
        start: correction.start,
        end: correction.transmission().end() + correction.transmission().seconds(),
      })
    }
  }

  prove every other in original.air { radio.is_on_air(other, other.start) }

  if correction.refusal_in(original) is some(reason) { fail reason }
  Morning.new(Script {
    ..original.script,
    calls: original.script.calls + [correction.transmission()],
  })
}

pub fn Correction.refusal_in(self, original: Morning) -> Refusal? {
  claim if @fits(original.air) and original.air.any(other => @start < other.start) {
    result is none
  }

  prove every other in original.air { radio.is_on_air(other, other.start) }

  refusal(original.busy_spans(), @start, @seconds_needed())
}

// Why the frequency can't be had for `needed` seconds from `start`, or none if it can.
pub fn refusal(busy: [Span], start: Size, needed: Int) -> Refusal? {
  require needed > 0

  // A call that's allowed shares no second with anyone else's.
  claim if result is none {
    every second in start..start + needed {
      every span in busy { not (span.start <= second < span.end) }
    }
  }

  // A call that's clear of all the others is allowed, unless it comes after the last of them.
  claim if busy.all(span => span.end <= start or start + needed <= span.start)
      and busy.all(span => span.start <= span.end)
      and busy.any(span => start < span.start) {
    result is none
  }

  if busy.any(span => span.has(start)) { return :frequency_busy }
  next = busy.filter(span => span.start > start).min_by(span => span.start) else return :too_late
  free = next.start - start
  if needed > free { :too_long(needed, free) } else { none }
}
