// Groups hits that happened together on separate boards.

import ./clocks { Ticks }

// The start of a pulse, in shared time.
pub data Hit { time: Int, board: u8, pulse_id: Int }

pub data Event { hits: List<Hit> }

pub data Grouping { events: List<Event> = [], alone: List<Hit> = [] }

pub spec fn times_in_events(events: [Event], pulse_id: Int) -> Int {
  events.sum(event => event.hits.count(hit => hit.pulse_id == pulse_id))
}

pub spec fn is_coincidence(hits: [Hit], window: Int) -> Bool {
  hits.size >= 2
    and every hit in hits { 0 <= hit.time - hits[0].time <= window }
    and any hit in hits { hit.board != hits[0].board }
}

spec fn Event.start(self) -> Int { @hits.first()?.time else 0 }

// The events are in order, and each starts after the last one's window has closed.
pub spec fn are_apart(events: [Event], window: Int) -> Bool {
  every j, later in events {
    every i in 0..j { later.start() - events[i].start() > window }
  }
}

pub spec fn is_in_no_window(events: [Event], window: Int, time: Int) -> Bool {
  every event in events { not (0 <= time - event.start() <= window) }
}

// The earliest hit that's left opens a window. If another board has a hit in it, all that it holds
// is an event. Otherwise only the first hit is given up, since a later one may yet have a partner.
pub fn group(take hits: List<Hit>, window: Ticks) -> Grouping {
  // No hit is lost, repeated or made up.
  claim every id: Int {
    times_in_events(result.events, id) + result.alone.count(hit => hit.pulse_id == id)
      == (old hits).count(hit => hit.pulse_id == id)
  }

  claim every event in result.events {
    every hit in event.hits { (old hits).has(hit) }
  }

  claim every hit in result.alone { (old hits).has(hit) }
  claim every event in result.events { is_coincidence(event.hits, window) }

  // Two hits that could have made an event are never both left alone.
  claim every a in result.alone {
    every b in result.alone { a.board == b.board or (a.time - b.time).abs() > window }
  }

  // No event is split in two, or leaves out a hit that's in its window.
  claim are_apart(result.events, window)
  claim every hit in result.alone { is_in_no_window(result.events, window, hit.time) }

  hits.sort_by_int(hit => hit.time)

  // `partner` is the first later hit from another board. It only moves forward, so one noisy board
  // doesn't cost a search of the window for each of its hits.
  var grouping = Grouping {}, start = 0, partner = 0
  while start < hits.size {
    invariant every i in start..partner { hits[i].board == hits[start].board }
    invariant every id: Int {
      times_in_events(grouping.events, id) + grouping.alone.count(hit => hit.pulse_id == id)
        == hits[..start].count(hit => hit.pulse_id == id)
    }

    invariant every a in grouping.alone {
      every i in start..hits.size { a.board == hits[i].board or hits[i].time - a.time > window }
    }

    invariant every event in grouping.events {
      every i in start..hits.size { hits[i].time - event.start() > window }
    }

    first = hits[start]
    partner = max(partner, start)
    while partner < hits.size and hits[partner].board == first.board { partner += 1 }

    var end = partner
    while end < hits.size and hits[end].time - first.time <= window { end += 1 }

    if end > partner {
      grouping.events.push(Event { hits: copy hits[start..end] })
      start = end
    } else {
      grouping.alone.push(first)
      start += 1
    }
  }

  grouping
}
