// Small runs of two healthy boards, for any test that needs no run of its own.

import ../../main
import ../../old_writer { WriterSettings }
import ../../recording { joined, record }
import ./boards { Hit, short_block }
import ./command { save_with_any_damage }

with main

// Board 1's pulse is split as its clock wraps, and board 2's second comes 10 ticks after it.
pub fn save_run() {
  first = record(WriterSettings { board: 1, clock: 0xffffffeb, block_ticks: 21 }, [
    (0, :marker(500)),
    (20, :pulse(0, [1, 2])),
    (100, :marker(600)),
  ])

  second = record(WriterSettings { board: 2, clock: 70 }, [
    (1, :pulse(0, [4])),
    (5, :marker(500)),
    (35, :pulse(9, [5])),
    (80, :pulse(9, [6])),
  ])

  Fs.files["first"] = joined(first)
  Fs.files["second"] = joined(second)
  Fs.files["first-head"] = first[0]
  Fs.files["mixed"] = joined([first[1]] + second + first[2..])
}

const expected_lines: List<Text> = [
  `{"type":"event","time":520,"pulses":[`
    + `{"board":1,"channel":0,"time":520,"tick":4294967295,"is_cut":false,"samples":[1,2]},`
    + `{"board":2,"channel":9,"time":530,"tick":105,"is_cut":false,"samples":[5]}]}`,
  `{"type":"unmatched","reason":"no_marker_yet","pulse":`
    + `{"board":2,"channel":0,"tick":71,"is_cut":false,"samples":[4]}}`,
  `{"type":"unmatched","reason":"alone","pulse":`
    + `{"board":2,"channel":9,"time":575,"tick":150,"is_cut":true,"samples":[6]}}`,
]

pub fn expected_output() -> Text { expected_lines.join("\n") + "\n" }

// One particle hits two boards, and board 1's cable is 30 ticks longer.
pub fn save_long_cable() {
  _ = save_with_any_damage("run", [
    short_block(0, [(0, :marker(0))], [Hit(20, value: 60)]),
    short_block(1, [(0, :marker(0))], [Hit(50, value: 70)]),
  ])
}
