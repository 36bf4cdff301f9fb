// Measures each channel's delay against a reference, and writes the setup that results.

part measuring_rules

import ./blocks { Channel, board_count, channel_count }
import ./clocks { Ticks }
import ./noise { NoisyChannel, PulseLimit }
import ./peaks { Estimate, Reach }
import ./pulses { Pulse }
import ./readout { Readout }
import ./setups { ChannelId, Place, Setup, is_masked_by }

pub data Plan { reference: Place, reach: Reach, window: Ticks, mask_above: PulseLimit? }

pub data Measurement { id: ChannelId, estimate: Estimate }

// Both lists go by board and channel.
pub data Survey {
  noisy: List<NoisyChannel>,        // even those that the given setup masks
  measurements: List<Measurement>,  // of each channel outside the reference that has a usable pulse
  has_reference: Bool,              // whether the reference has one
}

// A pulse that has a time and isn't cut, at its time before any delay.
data Arrival { board: u8, channel: Channel, time: Int }

pub fn measure(readout: Readout, plan: Plan) -> Survey {
  // So the new setup leaves the reference's own delays alone.
  claim every each in result.measurements { is_channel_outside(each.id.place(), plan.reference) }

  claim noise.are_the_noisy_channels(result.noisy, readout.pulses, plan.mask_above)
  claim result.has_reference == has_usable_reference(readout, plan.reference, plan.mask_above)

  // So a noisy channel keeps its old delay.
  claim every each in result.measurements {
    every noisy in result.noisy { each.id != noisy.id }
  }

  // The new masks apply at once, even within the reference, or measuring again would differ.
  noisy = noisy_channels(readout.pulses, plan)
  arrivals = usable_arrivals(readout, masks_to_apply(readout.setup, noisy))
  references = reference_times(arrivals, plan.reference, readout.setup)
  measurements = compare(arrivals, references, plan)
  Survey { noisy, measurements, has_reference: not references.is_empty() }
}

fn noisy_channels(pulses: [Pulse], plan: Plan) -> List<NoisyChannel> {
  if plan.mask_above is some(limit) { noise.find(pulses, limit) } else { [] }
}

fn masks_to_apply(setup: Setup, noisy: [NoisyChannel]) -> Set<Place> {
  claim every board: u8, channel: Channel {
    is_masked_by(result, board, channel)
      == (setup.is_masked(board, channel)
        or any each in noisy { each.id == ChannelId { board, channel } })
  }

  var masks = copy setup.masks
  masks.extend(noisy.map(each => each.id.place()))
  masks
}

fn usable_arrivals(readout: Readout, masks: Set<Place>) -> List<Arrival> {
  claim every arrival in result {
    any pulse in readout.pulses {
      is_usable(readout, masks, pulse)
        and pulse.board == arrival.board
        and pulse.channel == arrival.channel
    }
  }

  claim every pulse in readout.pulses {
    if is_usable(readout, masks, pulse) {
      any arrival in result {
        arrival.board == pulse.board and arrival.channel == pulse.channel
      }
    }
  }

  var arrivals = all_arrivals(readout)
  arrivals.retain(arrival => not is_masked_by(masks, arrival.board, arrival.channel))
  arrivals
}

fn all_arrivals(readout: Readout) -> List<Arrival> {
  readout.pulses.filter_map(pulse => arrival_of(readout, pulse))
}

fn arrival_of(readout: Readout, pulse: Pulse) -> Arrival? {
  if pulse.is_cut { return none }
  :at(time) = readout.boards[pulse.board].timeline.place(pulse.tick) else return none
  Arrival { board: pulse.board, channel: pulse.channel, time }
}

fn reference_times(arrivals: [Arrival], reference: Place, setup: Setup) -> List<Int> {
  claim result.is_empty()
    == every arrival in arrivals { not reference.covers(arrival.board, arrival.channel) }

  arrivals
    .filter(arrival => reference.covers(arrival.board, arrival.channel))
    .map(arrival => arrival.time - setup.delay(arrival.board, arrival.channel))
    .sorted()
}

// This can't see the setup, so a channel's old delay has no part in its new one.
fn compare(arrivals: [Arrival], references: [Int], plan: Plan) -> List<Measurement> {
  proved require references.is_sorted()
  claim every each in result { is_channel_outside(each.id.place(), plan.reference) }
  claim every each in result {
    any arrival in arrivals {
      each.id == ChannelId { board: arrival.board, channel: arrival.channel }
    }
  }

  var by_channel = List.filled(board_count, List.filled(channel_count, List<Int>()))
  for arrival in arrivals {
    invariant every board, row in by_channel {
      every channel, times in row {
        times.is_empty() or any each in arrivals { each.board == board and each.channel == channel }
      }
    }

    by_channel[arrival.board][arrival.channel].push(arrival.time)
  }

  var measurements = List<Measurement>()
  for board in 0..board_count {
    for channel in 0..channel_count {
      times = by_channel[board][channel]
      if times.is_empty() or plan.reference.covers(u8(board), Channel(channel)) { continue }

      differences = peaks.kept_differences(times, references, plan.reach)
      measurements.push(Measurement {
        id: ChannelId { board: u8(board), channel: Channel(channel) },
        estimate: peaks.estimate(differences, plan.window),
      })
    }
  }

  measurements
}

// Returns the given setup's entries that still stand, then the new masks, and then the
// measurements.
pub fn new_setup(given: Setup, survey: Survey) -> List<u8> {
  Survey { noisy, measurements, .. } = survey
  measured = Set.of(
    measurements.filter(each => each.estimate.delay is not none).map(each => each.id.place())
  )
  var file = List<u8>()
  for line in given.lines {
    if line.entry is :delay(place, _) and measured.has(place) { continue }
    file.extend(line.text)
    file.push('\n')
  }

  for each in noisy {
    if given.is_masked(each.id.board, each.id.channel) { continue }
    file.extend("mask {each.id} # pulses: {each.pulse_count}\n")
  }

  for measurement in measurements { file.extend(measurement.line()) }

  file
}

fn Measurement.line(self) -> Text {
  counts = "{@estimate.peak_size} of {@estimate.kept}"
  match @estimate.delay {
    some(delay) => "delay {@id} {delay} # {counts}\n"
    none => "# {@id} unmeasured: {counts}\n"
  }
}
