// Groups hits that happened together on separate boards.

import ./clocks { Ticks }

// The start of a pulse, in shared time.
pub data Hit { time: Int, board: u8, pulse_id: Int }

pub data Event { hits: List<Hit> }

pub data Grouping { events: List<Event> = [], alone: List<Hit> = [] }

// The earliest hit that's left opens a window. If another board has a hit in it, all that it holds
// is an event. Otherwise only the first hit is given up, since a later one may yet have a partner.
pub fn group(take hits: List<Hit>, window: Ticks) -> Grouping {
  hits.sort_by_int(hit => hit.time)

  // `partner` is the first later hit from another board. It only moves forward, so one noisy board
  // doesn't cost a search of the window for each of its hits.
  var grouping = Grouping {}, start = 0, partner = 0
  while start < hits.size {
    first = hits[start]
    partner = max(partner, start)
    while partner < hits.size and hits[partner].board == first.board { partner += 1 }

    var end = partner
    while end < hits.size and hits[end].time - first.time <= window { end += 1 }

    if end > partner {
      grouping.events.push(Event { hits: copy hits[start..end] })
      start = end
    } else {
      grouping.alone.push(first)
      start += 1
    }
  }

  grouping
}
