// Names that could make a terminal reorder a line.
import random
import server/scenarios { close }
import ../main { gather, receive_until, send, with_server }

const sarah = "\u{5e9}\u{5e8}\u{5d4}"
const dan = "\u{5d3}\u{5df}"

fn marked(name: Str) -> Text { "\u{200e}{name}\u{200e}" }

test "right-to-left names keep their places in the prompt and the tables" with scenarios {
  with_server(() => {
    gather(["sub", sarah, dan, "bo"], "loft")
    _ = send("sub", "set turns 6\nstart\n")
    _ = send(sarah, "fly 3\n")
    ways: List<Text> = [marked(dan), dan, "#3"]
    for typed in ways + ways {
      expect receive_until("sub", "call NAME")
        .contains("(#2 {marked(sarah)}, #3 {marked(dan)}, #4 Bo, #5 Wattle)")
      expect send("sub", "call {typed}\n") == "The substitute calls: \"{marked(dan)}?\"\n"
    }

    bell = receive_until("sub", "type: ready")
    expect bell.contains("""

      Turn    1   2   3   4   5   6
      {marked(sarah)}     3   ~   ~   .   .   .
      {marked(dan)}      .   .   .   .   .   .
      Bo      .   .   .   .   .   .

      """)
    expect bell.contains("\n{marked(sarah)}          9          0         0             9\n")
  })
}

// Five people, and all that each of them has read.
type Class { names: List<Text>, transcripts: List<Text> = List.filled(5, "") }

fn Class.enter(edit self, seat: Int, line: Str) {
  @transcripts[seat].add(send(@names[seat], "{line}\n"))
}

fn Class.wait_for(edit self, seat: Int, marker: Str) {
  @transcripts[seat].add(receive_until(@names[seat], marker))
}

// Plays a whole game in which the computer has no part, so that only the seed decides how it goes.
// Returns all that everyone was sent.
fn play_at_random(names: [Text], room: Str, seed: u64) -> Text {
  var class = Class { names }, dice = random.new(seed)
  for seat, name in names { class.enter(seat, "{name} {room}\nwho") }
  class.enter(0, "set turns 6\nset pace fast\nstart")
  for substitute in 0..5 {
    pupils = List.filled_by(4, at => (substitute + 1 + at) % 5)
    for _ in 0..6 {
      for pupil in pupils {
        if dice.chance(0.4) { class.enter(pupil, "fly {dice.between(1, 3)}") }
      }

      class.wait_for(substitute, "call NAME")
      if dice.chance(0.2) { class.enter(substitute, "turn\nscore\ncall {room}") }
      class.enter(substitute, "call {names[pupils[dice.below(4)]]}")
      for pupil in pupils {
        if dice.chance(0.6) { class.enter(pupil, "here\nscore") }
      }

      class.wait_for(substitute, "\n\n")
    }

    if substitute == 4 { break }
    class.enter(substitute, "stop\nquit")
    close(names[substitute])
    class.enter(substitute, "{names[substitute]} {room}")
    for seat in 0..5 { class.enter(seat, "ready") }
  }

  for seat in 0..5 { class.enter(seat, "quit") }
  class.transcripts.join("")
}

// Names that could reorder a line, each with a Latin one that's as wide. The last is the room's.
const right_to_left: List<(Text, Text)> = [
  (sarah, "Q11"),
  ("\u{645}\u{64f}\u{62d}\u{645}\u{62f}\u{64c}", "Q222"),  // Arabic, ending in a vowel sign
  ("\u{661}\u{662}", "Q3"),                                // Arabic-Indic digits
  ("A{dan}7", "Q444"),
  ("\u{10900}\u{10901}", "Q5"),  // Phoenician
  ("4{dan}", "Q66"),
]

test "wherever a right-to-left name is shown, it has its two marks, and nothing else differs"
    with scenarios {
  seed = u64(each(0..3))
  is_pasted = each(false, true)
  with_server(() => {
    latin = right_to_left.map(pair => pair.1)
    var expected = play_at_random(latin[..5], latin[5], seed)
    expect expected.is_ascii() and expected.count("SCHOOL'S OUT") == 5
    for (name, stand_in) in right_to_left { expected = expected.replace(stand_in, marked(name)) }

    typed: List<Text> = right_to_left.map(pair => if is_pasted { marked(pair.0) } else { pair.0 })
    expect play_at_random(typed[..5], typed[5], seed) == expected
  })
}
