// Makes random setups for three boards of two channels, and works out what they mean. Like the
// model in random_runs.tests, it follows README.md and shares no code with the command.

import random { Rng }

// A mask is an entry that has no delay.
pub data Entry { place: Text, delay: Int? }

pub const places: List<Text> = ["0", "0.0", "0.1", "1", "1.0", "1.1", "2", "2.0", "2.1"]

pub fn random_entries(edit rng: Rng) -> List<Entry> {
  var entries = List<Entry>()
  for place in places {
    // Most delays are about as long as the window, and some reorder a board's pulses.
    limit = if rng.below(4) == 0 { 200 } else { 3 }
    if rng.below(3) == 0 {
      entries.push(Entry { place, delay: rng.below(2 * limit + 1) - limit })
    }

    if rng.below(12) == 0 { entries.push(Entry { place, delay: none }) }
  }

  rng.shuffle(edit entries)
  entries
}

fn Entry.text(self) -> Text {
  if @delay is some(ticks) { "delay {@place}\t{ticks}" } else { "mask  {@place} # sparks" }
}

pub fn setup_text(entries: [Entry]) -> Text {
  "# A random setup\n" + entries.map(entry => " {entry.text()}\t\r\n").join("\n")
}

pub fn delay_of(entries: [Entry], board: Int, channel: Int) -> Int {
  var delay = 0
  for place in ["{board}", "{board}.{channel}"] {
    for entry in entries {
      if entry.place == place and entry.delay is some(ticks) { delay = ticks }
    }
  }

  delay
}

pub fn is_masked(entries: [Entry], board: Int, channel: Int) -> Bool {
  entries.any(entry => entry.delay is none and covers(entry.place, board, channel))
}

fn covers(place: Str, board: Int, channel: Int) -> Bool {
  place == "{board}" or place == "{board}.{channel}"
}

// A pulse, with its time from before its delay, or with none if it's cut or has no time.
pub data Sighting { board: Int, channel: Int, time: Int? }

fn channels_of(sightings: [Sighting]) -> List<(Int, Int)> {
  Set.of(sightings.map(each => (each.board, each.channel))).keys().sorted()
}

pub data NewSetup { text: Text, has_reference: Bool }

// Returns what measuring should print, by trying every reference and every group.
pub fn expected_setup(
  sightings: [Sighting],
  entries: [Entry],
  reference: Str,
  reach: Int,
  window: Int,
  mask_above: Int?,
) -> NewSetup {
  var unmasked = sightings.filter(each => not is_masked(entries, each.board, each.channel))
  var new_masks = ""
  for (board, channel) in channels_of(unmasked) {
    count = sightings.count(each => each.board == board and each.channel == channel)
    if mask_above is some(limit) and count > limit {
      new_masks.add("mask {board}.{channel} # pulses: {count}\n")
      unmasked.retain(each => each.board != board or each.channel != channel)
    }
  }

  usable = unmasked.filter(each => each.time is not none)
  references = usable
    .filter(each => covers(reference, each.board, each.channel))
    .filter_map(each => (try each.time) - delay_of(entries, each.board, each.channel))

  var standing = copy entries, results = ""
  for (board, channel) in channels_of(usable) {
    if covers(reference, board, channel) { continue }
    kept = usable
      .filter(each => each.board == board and each.channel == channel)
      .filter_map(each => {
        own = try each.time
        nearest = try references.min_by(time => ((own - time).abs(), time))
        own - nearest
      })
      .filter(difference => difference.abs() <= reach)

    peak = peak_of(kept, window)
    next_peak = peak_of(kept.filter(difference => not peak.has(difference)), window)
    place = "{board}.{channel}"
    if peak.size >= 5 and peak.size > 2 * next_peak.size {
      median = peak[peak.size.ceil_div(2) - 1]
      results.add("delay {place} {median} # {peak.size} of {kept.size}\n")
      standing.retain(entry => entry.place != place or entry.delay is none)
    } else {
      results.add("# {place} unmeasured: {peak.size} of {kept.size}\n")
    }
  }

  text = standing.map(entry => "{entry.text()}\n").join("") + new_masks + results
  NewSetup { text, has_reference: usable.any(each => covers(reference, each.board, each.channel)) }
}

fn peak_of(differences: [Int], window: Int) -> List<Int> {
  var peak = List<Int>()
  for lowest in differences.sorted() {
    group = differences.filter(difference => lowest <= difference <= lowest + window)
    if group.size > peak.size { peak = group.sorted() }
  }

  peak
}
