test "a channel needs no mask if it or its board has one" {
  noisy: List<NoisyChannel> = [
    NoisyChannel { id: ChannelId { board: 1, channel: 0 }, pulse_count: 1 },
    NoisyChannel { id: ChannelId { board: 1, channel: 1 }, pulse_count: 1 },
    NoisyChannel { id: ChannelId { board: 2, channel: 0 }, pulse_count: 1 },
  ]

  given = "mask 1.0\nmask 2\ndelay 1.1 5\n"
  expect new_setup(setups.parse(given), Survey { noisy, measurements: [], has_reference: true })
    == given + "mask 1.1 # pulses: 1\n"
}
