// Remembers each output under its real name. Names that are masked alike share one greatest size,
// or each trip's new scratch file would be growth. But a file that outlasts a trip isn't one of
// those, so its own growth counts. What a trip is can only be told once there's a loop.
import ./cycle { Cycle }
import ./names { Naming }
import ./state { File }

pub data Life { first_seen: Duration, greatest: Int, grew_at: Duration }

pub type Lives { pub readonly by_name: Map<Text, Life> = Map() }

pub fn Lives.new() -> Lives { Lives {} }

// A file that's gone isn't forgotten, since many programs remove an output to write it again.
pub fn Lives.note(edit self, files: [File], naming: Naming, now: Duration) {
  // A file never gets younger, and passing its own greatest size is always noted.
  claim every name, before in old @by_name {
    @by_name.get(name) is some(after)
      and after.first_seen == before.first_seen
      and (after == before or after.greatest > before.greatest and after.grew_at == now)
  }

  claim every file in files {
    if file.is_output() and not naming.is_log(file.name) {
      @by_name.get(file.name) is some(life) and life.greatest >= file.size
    }
  }

  for file in files {
    if not file.is_output() or naming.is_log(file.name) { continue }
    edit life =
      @by_name.get_or_insert(file.name, Life { first_seen: now, greatest: file.size, grew_at: now })
    if file.size > life.greatest { life = Life { ..life, greatest: file.size, grew_at: now } }
  }
}

// Returns the file that most recently grew more than a whole trip after it was first seen. `times`
// are those of the trail's visits.
pub fn Lives.last_growth(self, cycle: Cycle, times: [Duration]) -> (Text, Life)? {
  require cycle.trips.size >= 2
  claim every _, life in @by_name {
    if life.outlasts_trip(cycle, times, cycle.median_trip_time(times)) {
      result is some((_, last)) and last.grew_at >= life.grew_at
    }
  }

  trip_time = cycle.median_trip_time(times)
  var latest: (Text, Life)? = none
  for name, life in reverse @by_name {
    if latest is some((_, later)) and later.grew_at >= life.grew_at { continue }
    if life.outlasts_trip(cycle, times, trip_time) { latest = (name, life) }
  }

  latest
}

// Trips vary in length, and a scratch file may last for nearly all of one. So it has to have seen
// the loop come round to the same step, with time to spare. The clock only decides for a file
// that's older than the loop.
pub fn Life.outlasts_trip(self, cycle: Cycle, times: [Duration], trip_time: Duration) -> Bool {
  age = @grew_at - @first_seen
  if @first_seen < times[cycle.trips[0].start()] and age > trip_time { return true }

  var passed_at = Map<Size, Duration>()
  for trip in cycle.trips[cycle.trips.partition_point(trip => times[trip.end()] < @first_seen)..] {
    for sighting in trip.sightings {
      time = times[sighting.at]
      if time > @grew_at { return false }
      if time >= @first_seen and 0s < time - passed_at.get_or_insert(sighting.step, time) < age {
        return true
      }
    }
  }

  false
}
