fn pulses_on(board: u8, channel: Channel, count: Size) -> List<Pulse> {
  List.filled_by(count, i => Pulse { board, channel, tick: 2 * i, samples: [40] })
}

fn found(pulses: [Pulse], limit: PulseLimit) -> List<Text> {
  find(pulses, limit).map(noisy => "{noisy.id} has {noisy.pulse_count}")
}

test "a channel is noisy only if it has more pulses than the limit" {
  pulses = pulses_on(1, 0, 2) + pulses_on(1, 1, 3)
  expect found(pulses, 2) == ["1.1 has 3"]
  expect found(pulses, 3) == []
  expect found([], 0) == []
}

test "noisy channels go by board and then channel" {
  pulses = pulses_on(255, 15, 1) + pulses_on(2, 10, 2) + pulses_on(2, 2, 3) + pulses_on(0, 0, 1)
  expect found(pulses, 0) == ["0.0 has 1", "2.2 has 3", "2.10 has 2", "255.15 has 1"]
}
