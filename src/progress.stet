// A search can be fooled by steps that are compared loosely, or that it sets aside as strays. So a
// loop's trips are also checked against the times at which the samples showed something new.
import ./cycle { Cycle, Trip }

// Returns true if more than half of the latest `count` trips had something new. `times` are those
// of the trail's visits, and `news` is in order.
pub fn is_mostly_new(cycle: Cycle, count: Size, times: [Duration], news: [Duration]) -> Bool {
  require not cycle.trips.is_empty()

  // If the last trip lacks some steps, it may just not have got to them yet, nor to its news.
  last = cycle.trips.size - 1
  is_partial = cycle.trips[last].sightings.size < cycle.steps.size
  most_have_news(cycle.trips, count, times, news)
    or is_partial and most_have_news(cycle.trips[..last], count, times, news)
}

fn most_have_news(trips: [Trip], count: Size, times: [Duration], news: [Duration]) -> Bool {
  // What's new between two trips may belong to either, so both ways of dividing the time are tried.
  own_starts = trips.map(trip => times[trip.start()])
  early_starts =
    List.filled_by(trips.size, at => if at == 0 { 0s } else { times[trips[at - 1].end() + 1] })
  2 * spells_with_news(own_starts.last_items(count), news) > count
    or 2 * spells_with_news(early_starts.last_items(count), news) > count
}

// Each spell lasts until the next one starts, and the last is still going on.
fn spells_with_news(starts: [Duration], news: [Duration]) -> Size {
  var count: Size = 0
  for at, start in starts {
    first = news.get(news.partition_point(time => time < start)) else break
    if first < (starts.get(at + 1) else forever) { count += 1 }
  }

  count
}
