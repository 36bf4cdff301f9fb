test "a channel's own delay replaces its board's, whichever comes first" {
  setup =
    parse(each("delay 1 6\ndelay 1.3 -2\ndelay 1.4 0", "delay 1.4 0\ndelay 1.3 -2\ndelay 1 6"))
  expect [setup.delay(1, 0), setup.delay(1, 3), setup.delay(1, 4), setup.delay(2, 3)]
    == [6, -2, 0, 0]
}

test "a mask covers a channel or a whole board, and may be repeated" {
  setup = parse("mask 3.15\nmask 2\nmask 3.15\nmask 2.1")
  expect setup.is_masked(3, 15) and setup.is_masked(2, 0) and setup.is_masked(2, 15)
  expect not setup.is_masked(3, 1) and not setup.is_masked(1, 15)
}

test "blanks, comments, CRLF and leading zeros are fine" {
  setup = parse(
    each(
      "\t delay \t 1.3\t7 \t",
      "# delay 1.3 8\r\n\r\n \t\ndelay 1.3 7\r\n",
      "delay 1.3 7#mask 1 # twice",
      "delay 001.03 +07",
    )
  )

  expect setup.delay(1, 3) == 7 and setup.delays.size == 1 and setup.masks.is_empty()
}

test "a comment needn't be UTF-8, but an entry must" {
  expect parse(concat(["mask 1 # c", [0xe2], "ble"])).is_masked(1, 0)
  expect parse(concat(["\nmask 1", [0xa0]])) fails BadLine { number: 2, problem: :not_an_entry }
}

test "any place can be given any delay" (place: Place, delay: Delay) {
  expect parse("delay {place} {delay}").delays == Map.of_pairs([(place, delay)])
}

test "the limits are allowed" {
  setup = parse("delay 0.0 -1000000\ndelay 255.15 1000000")
  expect setup.delay(0, 0) == -1_000_000 and setup.delay(255, 15) == 1_000_000
}

fn expect_refused(line: Str, problem: Problem) {
  expect parse("delay 7.1 6\r\n# spare\n\n{line}\nnonsense") fails BadLine { number: 4, problem }
}

test "the first bad line is named, counting blank lines and comments" {
  for line in ["delay", "delay 1", "delay 1 2 3", "delay 1 # 2", "mask", "mask 1 2", "Mask 1"] {
    expect_refused(line, :not_an_entry)
  }

  for line in ["mask\u{c}1", "mask\u{a0}1", "\u{feff}mask 1", "1.3 6"] {
    expect_refused(line, :not_an_entry)
  }

  for line in ["mask\r1", "\rmask 1", "mask 1\r ", "# a\rb", "\r\r"] {
    expect_refused(line, :stray_cr)
  }

  for place in ["256", "1.16", "-1", "+1", "1.", ".1", "1.2.3", "1.-0", "x", "9".repeat(30)[..]] {
    expect_refused("mask {place}", :bad_place)
    expect_refused("delay {place} 0", :bad_place)
  }

  for delay in ["1000001", "-1000001", "1.0", "1e3", "1_0", "-", "--1", "9".repeat(30)[..]] {
    expect_refused("delay 1 {delay}", :bad_delay)
  }

  for line in ["delay 7.1 6", "delay 07.01 5"] { expect_refused(line, :second_delay) }
}

table LineEnd | text: Str | is_allowed: Bool {
  lf          | "\n"      | true
  crlf        | "\r\n"    | true
  cr          | "\r"      | false
  cr_crlf     | "\r\r\n"  | false
}

data WrittenLine { has_entry: Bool, has_comment: Bool, end: LineEnd }
type WrittenLines = List<WrittenLine> where it.size <= 5

test "whatever ends the lines, every entry counts or else a line is named" (lines: WrittenLines) {
  var file = "", masks = Set<Place>(), bad_numbers = List<Int>()
  for index, line in lines {
    file.add(if line.has_entry { "mask {index}" } else { " " })
    if line.has_entry { masks.add(Place { board: u8(index) }) }
    if line.has_comment { file.add("# sparks") }
    file.add(line.end.text)

    is_last_byte = line.end is :cr and index == lines.size - 1
    if not line.end.is_allowed and not is_last_byte { bad_numbers.push(index + 1) }
  }

  match bad_numbers.first() {
    some(number) => expect parse(file) fails BadLine { number, .. }
    none => expect parse(file).masks == masks
  }
}
