// What a player is warned of while she drafts her call.
import ./airport { Taxiway }
import ./correction { Correction, Refusal }
import ./morning { Morning }
import ./phrases { CallSign }

// Only a refusal keeps the call from being sent.
pub type Warning =
  | refused(Refusal)
  | off_frequency(CallSign)
  | impossible_route
  | never_joins(Taxiway)  // so a hold at that taxiway would never stop the crew

// The first reason why the call can't be sent, or would be wasted.
pub fn about(call: Correction, original: Morning) -> Warning? {
  if call.refusal_in(original) is some(refusal) { return :refused(refusal) }
  spoken = call.transmission()
  while_called = original.moments[call.start..=spoken.end()]
  if not while_called.all(moment => moment.is_on_frequency(call.to)) {
    return :off_frequency(call.to)
  }

  order = try spoken.as_order()
  called = original.moments[spoken.end()].aircraft[original.script.flight_called(call.to)]
  if order.destination() is not none and order.route_from(called.position) is none {
    return :impossible_route
  }

  if order.hold() is some(:short_of(taxiway) | :give_way(_, taxiway))
      and not called.crew.will_join(taxiway, called.position.cell) {
    return :never_joins(taxiway)
  }

  none
}
