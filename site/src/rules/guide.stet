// Help for someone who doesn't know what to do next.
import ./expeditions { Relic }
import ./glacier { Glacier }
import ./journal { Journal }

// The station beside the nearest thing that's missing, or else beside the nearest that hasn't been
// traced. It's none when there's nothing left to do.
pub fn next_goal(glacier: Glacier, journal: Journal, from: Int) -> Int? {
  missing = glacier.finds.filter(find => not journal.has_found(find.relic))
  untraced = glacier.finds.filter(find => not journal.has_traced(find.relic))
  wanted = if missing.is_empty() { untraced } else { missing }
  lookouts = wanted.map(find => glacier.tunnels.nearest(find.at))
  lookouts.min_by(station => glacier.tunnels.route(from, station).size)
}

// A word of advice, which is only given at the start or when the trail has gone cold.
pub fn advice(journal: Journal, hint_count: Int) -> Text? {
  traced = journal.entries.count(entry => entry.is_traced)
  if journal.entries.is_empty() {
    return "Click or tap a tunnel to walk there, or hold the arrow keys. Try going deeper."
  }

  if traced == Relic.all.size { return none }
  if hint_count > 0 {
    return if journal.entries.size > 1 {
      none
    } else {
      "Open the map, and pick a colored stretch to walk there."
    }
  }

  if traced < journal.entries.size {
    return "Something that you passed is still to be rewound. It's on the map."
  }

  "Other expeditions lie in other layers. Try a tunnel that you haven't walked."
}
