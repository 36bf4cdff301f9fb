// Reads a setup, which gives the cables' delays and masks bad channels.

import ./blocks { Channel }

const valid_place: LogLine = "a board (0 to 255), or a board, a dot and a channel (0 to 15)"
const blanks = ascii_set(" \t")

pub const max_delay = 1_000_000

pub type Delay = Int where -max_delay <= it <= max_delay

// A whole board, or one of its channels.
pub data Place { board: u8, channel: Channel? = none }

pub Place is Shown {
  fn text(self) -> Text {
    if @channel is some(channel) { "{@board}.{channel}" } else { "{@board}" }
  }
}

pub Place is FromText {
  misfit = "must be {valid_place}"

  fn read(text: Str) -> Place? {
    (before, after) = text.cut('.')
    board = try u8.of(try before.parse_digits(10))
    digits = after else return Place { board }
    Place { board, channel: try Channel.of(try digits.parse_digits(10)) }
  }
}

pub fn Place.covers(self, board: u8, channel: Channel) -> Bool {
  @board == board and (@channel is none or @channel == channel)
}

// One channel of one board. Unlike a place, it's never a whole board.
pub data ChannelId { board: u8, channel: Channel }

pub ChannelId is Ordered

pub ChannelId is Shown {
  fn text(self) -> Text { "{@place()}" }
}

pub fn ChannelId.place(self) -> Place { Place { board: @board, channel: @channel } }

pub type Entry = delay(Place, Delay) | mask(Place)

// A line that holds an entry. Its text is trimmed at both ends.
pub data Line { entry: Entry, text: List<u8> }

// `delays` and `masks` hold just the entries in `lines`, since only `add_line` changes any of them.
pub type Setup {
  pub readonly lines: List<Line> = [],
  pub readonly delays: Map<Place, Delay> = Map(),
  pub readonly masks: Set<Place> = Set(),
}

pub table Problem | message: LogLine {
  not_an_entry    | "expected `delay PLACE TICKS` or `mask PLACE`"
  bad_place       | "a place is {valid_place}"
  bad_delay       | "a delay is whole ticks, from -1000000 to 1000000"
  second_delay    | "this place already has a delay"
  stray_cr        | "a line has to end with LF or CRLF, not CR"
}

pub data BadLine { number: Int, problem: Problem }

pub fn Setup.empty() -> Setup { Setup {} }

pub fn Setup.delay(self, board: u8, channel: Channel) -> Delay {
  @delays.get(Place { board, channel }) else @delays.get(Place { board }) else 0
}

pub fn Setup.is_masked(self, board: u8, channel: Channel) -> Bool {
  is_masked_by(@masks, board, channel)
}

pub fn is_masked_by(masks: Set<Place>, board: u8, channel: Channel) -> Bool {
  masks.has(Place { board, channel }) or masks.has(Place { board })
}

// Takes bytes, since a comment may be in any encoding.
pub fn parse(file: [u8]) -> Setup {
  var setup = Setup.empty()
  for index, line in file.split('\n').list() {
    setup.add_line(line.strip_suffix("\r") else line) catch problem {
      fail BadLine { number: index + 1, problem }
    }
  }

  setup
}

fn Setup.add_line(edit self, line: [u8]) {
  entry = parse_entry(line) else return
  match entry {
    :delay(place, _) if @delays.has(place) => fail Problem.second_delay
    :delay(place, delay) => @delays[place] = delay
    :mask(place) => _ = @masks.add(place)
  }

  @lines.push(Line { entry, text: line.trim() })
}

// Returns none if the line is blank, or just a comment.
fn parse_entry(line: [u8]) -> Entry? {
  // A CR may have been meant to end the line, and then a comment would hide the entries after it.
  if line.has('\r') { fail Problem.stray_cr }

  text = line.cut('#').0.utf8() else fail Problem.not_an_entry
  match text.split_in(blanks).filter(word => not word.is_empty()) {
    [] => none
    ["delay", place, ticks] => :delay(parse_place(place), parse_delay(ticks))
    ["mask", place] => :mask(parse_place(place))
    else => fail Problem.not_an_entry
  }
}

fn parse_place(word: Str) -> Place { Place.read(word) else fail Problem.bad_place }

fn parse_delay(word: Str) -> Delay {
  ticks = word.to_int() else fail Problem.bad_delay
  Delay.of(ticks) else fail Problem.bad_delay
}
