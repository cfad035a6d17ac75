// Lines a guessed loop up with a trail, and scores how well it explains what was seen.
//
// It works back from the newest visit, since only a loop that's still going matters. So a ring
// lists a loop's steps newest first. Unrolled for ever, it gives a row of slots: slot 0 is its
// first step, and slot `size` is that step one trip earlier. Each visit fills a slot, or else is a
// stray.
import ./cycle { Cycle, Sighting, Trip }
import ./names { last_part }
import ./state { File, State }
import ./trail { Trail }
import ./trend { Trend }

type Ring { steps: List<Size>, places: Map<Size, List<Size>> } where steps.size > 0

fn Ring.new(take steps: List<Size>) -> Ring {
  require steps.size > 0

  var places = Map<Size, List<Size>>()
  for place, step in steps { places.get_or_insert(step, []).push(place) }
  Ring { steps, places }
}

// Returns how many slots would have been missed if `step` came next, or none if it isn't in the
// ring.
fn Ring.misses(self, slot: Size, step: Size) -> Size? {
  places = try @places.get(step)
  here = slot % @steps.size
  (places.get(places.partition_point(place => place < here)) else places[0] + @steps.size) - here
}

// Like `misses` for the last of `visits`, but also none if the visit before it shows that it's out
// of place. Otherwise one odd glimpse of a step would cost a whole trip.
fn Ring.misses_for_last(self, slot: Size, visits: [Size]) -> Size? {
  missed = try @misses(slot, visits[visits.size - 1])
  if missed == 0 { return 0 }

  for next in reverse visits[..visits.size - 1].last_items(3) {
    if @misses(slot, next) is some(if_stray) and @misses(slot + missed + 1, next) is some(if_seen) {
      return if missed + if_seen <= if_stray + 2 { missed } else { none }
    }
  }

  if 2 * missed <= @steps.size { missed } else { none }
}

// Returns the ring turned to where the newest visits are, or none if it has none of them. A step
// may be in a ring twice, and then the visits before it tell which was meant.
fn Ring.turned_to(self, visits: [Size]) -> Ring? {
  newest = try visits.find_last_where(step => @places.has(step))
  recent = visits[..=newest].last_items(32)
  start = try @places[visits[newest]].min_by(place => @slots_used(place, recent))
  Ring.new(@steps[start..] + @steps[..start])
}

fn Ring.slots_used(self, start: Size, visits: [Size]) -> Int {
  var slot = start
  for step in reverse visits {
    if @misses(slot, step) is some(missed) { slot += missed + 1 }
  }

  slot - start
}

data Filled { slot: Size, at: Size }

// Tells the strays that are just brief parts of a loop from those that suggest real work.
type Strays {
  trends: Map<Size, Trend> = Map(),
  oddities: Set<State> = Set(),  // what the surprises had that the loop doesn't explain
}

// Notes a stray, and returns true if it has a new set of files and helpers, or if its offsets keep
// creeping the same way.
fn Strays.is_surprise(edit self, number: Size, trail: Trail) -> Bool {
  step = trail.step(number)
  edit trend = @trends.get(step.shape) else {
    @trends[step.shape] = Trend.new(step.marks)
    return true
  }

  trend.creeps_to(step.marks)
}

// Returns true if the stray only caught the process on its way between the steps around `slot`, or
// with nothing more than another stray had. A long loop has such a stray in most trips, and each
// time at another of its steps.
fn Strays.is_excused(edit self, stray: Size, ring: Ring, slot: Size, trail: Trail) -> Bool {
  if trail.last_state(stray) is not none { return false }
  oddity = ring.unexplained_part(stray, slot, trail)
  oddity == State {} or not @oddities.add(oddity)
}

// A state may lag behind in a folder's files, by as many steps as have just been missed.
const nearby_steps = 12

fn Ring.unexplained_part(self, stray: Size, slot: Size, trail: Trail) -> State {
  var unexplained = trail.state(stray)
  for turn in 0..min(nearby_steps, @steps.size) {
    near = if turn % 2 == 0 { slot + turn / 2 } else { slot - 1 - turn / 2 }  // the nearest first
    state = trail.state(@steps[near.floor_mod(@steps.size)])
    files = state.files.group_by(file => file.name)
    unexplained.files.retain(file => {
      namesakes = files.get(file.name) else return true
      not namesakes.any(known => file == known or is_stage_of(file, known))
    })

    // An output that's being written may well be away from its usual size.
    departures = Set.of(state.departures)
    unexplained.departures.retain(away => {
      is_written = files.get(away.name)?.any(known => known.access is :writing) == true
      not is_written and not departures.has(away)
    })

    unexplained.helpers.retain(command => {
      not state.helpers.any(known => command == known or command == program_name(known))
    })

    if unexplained == State {} { break }
  }

  unexplained
}

// This is all that Linux shows of a helper at the moment that it starts or ends.
fn program_name(command: Str) -> Str { last_part(command.cut(' ').0).first_bytes(15) }

// An output is empty before it's written, and closed afterwards.
fn is_stage_of(file: File, output: File) -> Bool {
  output.access is :writing and match file.access {
    :writing | :closed => file.size == 0 or file.offset == 0 and file.size == output.size
    :reading | :listing => false
  }
}

// What was seen at one place of a ring, over all the trips that were looked at.
data Place { times_filled: Int = 0, strays_before: Map<Size, Int> = Map() }

// Returns a better guess: without the steps that were seldom seen, and with the strays that kept
// turning up in one place.
fn revise(steps: [Size], places: [Place], trips: Int) -> List<Size> {
  var revised = List<Size>()
  for at, place in places {
    commonest = place.strays_before.entry_list().max_by(stray => stray.value)
    if commonest is some(stray) and stray.value >= 2 and 3 * stray.value >= trips {
      revised.push(stray.key)
    }

    if place.times_filled >= 2 and 4 * place.times_filled >= trips { revised.push(steps[at]) }
  }

  revised
}

pub type Fit {
  steps: List<Size>,
  pub readonly revised: List<Size> = [],  // the guess to try next, which may be empty
  filled: List<Filled> = [],
  // A point for each visit that the loop explains, less one for each stray, for each missed step
  // and for each step of the loop itself, which keeps two trips from being taken for one. A trip
  // with a surprise in it costs two trips' points, so a job that starts on something new in most of
  // its trips never gets ahead.
  pub readonly score: Int,
} where steps.size > 0

// Fits the loop, whose steps are newest first, to as much of the trail's end as scores best.
pub fn Fit.of(steps: [Size], trail: Trail) -> Fit? {
  require steps.size > 0

  ring = try Ring.new(steps).turned_to(trail.visits)
  var fit = Fit { steps: ring.steps, score: -steps.size }
  var strays = Strays {}, surprising_trips = Set<Int>()
  var places = List.filled(steps.size, Place {})
  var slot: Size = 0, points = 0, most_points = 0, best_count = 0
  for at in reverse 0..trail.visits.size {
    if ring.misses_for_last(slot, trail.visits[..=at]) is some(missed) {
      fit.filled.push(Filled { slot: slot + missed, at })
      places[(slot + missed) % steps.size].times_filled += 1
      slot += missed + 1
      points += 1 - missed
    } else {
      step = trail.visits[at]
      places[slot % steps.size].strays_before.increment(step)
      trip = slot / steps.size
      is_surprise = not ring.places.has(step) and strays.is_surprise(step, trail)
      if is_surprise
          and not surprising_trips.has(trip)
          and not strays.is_excused(step, ring, slot, trail) {
        surprising_trips.add(trip)
      }

      points -= 1
    }

    score = points - steps.size * (1 + 2 * surprising_trips.size)
    if score > fit.score {
      fit.score = score
      best_count = fit.filled.size
    }

    // A few bad trips in a row mean that the process was doing something else back then.
    most_points = max(most_points, points)
    if points < most_points - 3 * steps.size - 8 { break }
  }

  fit.filled.truncate(best_count)
  fit.revised = revise(ring.steps, places, slot / steps.size)
  fit
}

// A step that was seen just once can't be called part of a loop.
pub fn Fit.has_every_step_twice(self) -> Bool {
  var counts = List.filled(@steps.size, 0)
  for filled in @filled { counts[filled.slot % @steps.size] += 1 }
  counts.all(count => count >= 2)
}

// Returns the loop in the order of time, with the trips that count. Those were run to their end,
// and had most of their steps seen.
pub fn Fit.cycle(self) -> Cycle {
  size = @steps.size
  whole_trips = if @filled.last() is some(oldest) { (oldest.slot + 1) / size } else { 0 }
  var trips = List.filled(whole_trips, Trip { sightings: [] })
  for filled in reverse @filled {
    if edit trips.get(filled.slot / size) is some(trip) {
      trip.sightings.push(Sighting { at: filled.at, step: size - 1 - filled.slot % size })
    }
  }

  trips.retain(trip => 2 * trip.sightings.size > size)
  Cycle { steps: @steps.reversed(), trips: trips.reversed() }
}
