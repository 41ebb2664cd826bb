// Who is flying in a numbered morning: where each flight is going, and what it's called.
import random { Rng }
import ./airport { Place }
import ./phrases { Airline, CallSign }

pub const last_number = 999

pub type Number = Size where 1 <= it <= last_number

// The mornings that have the same count of aircraft.
table Band | first: Size | last: Size  | aircraft: Size {
  three    | 1           | 299         | 3
  four     | 300         | 599         | 4
  five     | 600         | last_number | 5
}

fn band_of(number: Number) -> Band {
  Band.all.first_where(band => number <= band.last) else panic("a number is in no band")
}

pub fn aircraft_in(number: Number) -> Size { band_of(number).aircraft }

pub data Journey { from: Place, to: Place }

// An aircraft lands and parks, or leaves its stand for the runway or for another stand.
fn all_journeys() -> List<Journey> {
  var journeys = List<Journey>()
  for from in Place.all.filter(place => place is not :runway) {
    for to in Place.all {
      if to != from and (to.is_stand() or (from.is_stand() and to is :runway)) {
        journeys.push(Journey { from, to })
      }
    }
  }

  journeys
}

fn Journey.shares_a_stand_with(self, other: Journey) -> Bool {
  (@from == other.from and @from.is_stand()) or (@to == other.to and @to.is_stand())
}

// Every way to choose that many of the journeys, with no two from one stand or to one stand.
fn line_ups(journeys: [Journey], count: Size) -> List<List<Journey>> {
  if count == 0 { return [[]] }
  var found = List<List<Journey>>()
  for index, first in journeys {
    others = journeys[index + 1..].filter(other => not other.shares_a_stand_with(first))
    for rest in line_ups(others, count - 1) { found.push([first] + rest) }
  }

  found
}

// The sets of journeys that this morning may use. They're dealt out like cards, so no two mornings
// can be alike, though neither knows what the other chose.
pub fn line_ups_for(number: Number) -> List<List<Journey>> {
  band = band_of(number)
  var deck = line_ups(all_journeys(), band.aircraft), rng = random.new(band.aircraft)
  rng.shuffle(edit deck)

  var hand = List<List<Journey>>()
  for card in number - band.first..deck.size by band.last - band.first + 1 { hand.push(deck[card]) }
  hand
}

// Call signs of which no two sound alike.
pub fn call_signs(edit rng: Rng, count: Size) -> List<CallSign> {
  var airlines = copy Airline.all[..], chosen = List<CallSign>()
  rng.shuffle(edit airlines)
  while chosen.size < count {
    digits = 1 + rng.below(3)
    next = CallSign { airline: airlines[chosen.size], number: 1 + rng.below(10.pow(digits) - 1) }
    if not chosen.any(other => other.sounds_like(next)) { chosen.push(next) }
  }

  chosen
}

// What to call a flight of another airline, so that it sounds like `model`. It gets the same
// airline with the last two digits swapped, if that makes another number.
pub fn sound_alike(model: CallSign, airline: Airline) -> CallSign {
  (tens, ones) = (model.number / 10 % 10, model.number % 10)
  swapped = CallSign { ..model, number: model.number / 100 * 100 + ones * 10 + tens }
  if swapped != model and swapped.sounds_like(model) {
    swapped
  } else {
    CallSign { airline, number: model.number }
  }
}
