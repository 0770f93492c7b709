// The attendance notebook, which tells everything about a lesson that's over.
import unicode
import ./lesson { Lesson, Roll, Seat, Turn }
import ./narration { named }
import ./remarks { Occasion }
import ./scoring

// One thing that happened, and the kind of remark that it calls for.
data Entry { turn: Turn, facts: Text, occasion: Occasion }

pub fn write(lesson: Lesson, names: [Text]) -> Text {
  proved require lesson.phase is :after_bell

  var page = "THE ATTENDANCE NOTEBOOK OF {unicode.upper(names[lesson.substitute])}\n\n"
  var earlier = List<Occasion>()
  for entry in entries(lesson, names) {
    strain = earlier.count(occasion => occasion is not :honest)
    variety = lesson.substitute + earlier.count(occasion => occasion == entry.occasion)
    page.add("{"{entry.turn}".pad_start(2)}. {entry.facts}\n")
    page.add("        \"{remarks.remark(entry.occasion, strain, variety)}\"\n")
    earlier.push(entry.occasion)
  }

  for pupil in lesson.pupils() {
    if has_been_everyone(lesson, pupil) {
      page.add("P.S. {names[pupil]} has now been every other pupil in the class.\n")
    }
  }

  "{page}\n{chart(lesson, names)}(3 left for three turns, ~ still out, X caught, h said \"here\")\n"
}

fn entries(lesson: Lesson, names: [Text]) -> List<Entry> {
  var entries = List<Entry>()
  for roll in lesson.rolls {
    if lesson.looks.has(roll.turn) {
      out = lesson.pupils().filter(pupil => lesson.flight_on(pupil, roll.turn) is not none)
      facts = "Turned around, and found {named(names, out)} missing."
      entries.push(Entry { turn: roll.turn, facts, occasion: :look })
    }

    entries.push(roll_entry(lesson, names, roll))
  }

  entries
}

fn roll_entry(lesson: Lesson, names: [Text], roll: Roll) -> Entry {
  voices = named(names, roll.voices)
  (outcome, occasion): (Text, Occasion) = match roll.voices {
    [] => ("Nobody answered.", :silence)
    [voice] if voice == roll.called => ("{voices} answered.", :honest)
    [_] if scoring.is_whole_class(lesson, roll) =>
      ("*** {voices} was THE ENTIRE CLASS. ***", :whole_class)
    [_] => ("That was really {voices}.", :impostor)
    else => ("{voices} answered at once.", :chorus)
  }

  whereabouts = if roll.was_out { "out" } else { "seated" }
  Entry {
    turn: roll.turn,
    facts: "Called {names[roll.called]} ({whereabouts}). {outcome}",
    occasion,
  }
}

fn has_been_everyone(lesson: Lesson, pupil: Seat) -> Bool {
  lesson.pupils().all(other => {
    other == pupil or lesson.rolls.any(roll => roll.called == other and roll.voices == [pupil])
  })
}

// A row for each pupil, and a column for each turn.
fn chart(lesson: Lesson, names: [Text]) -> Text {
  // The padding keeps a column wide enough for an X, and the last needs none.
  padded: List<Text> = List.filled_by(lesson.last_turn - 1, at => "{at + 1}".pad_end(2))
  var rows: List<List<Text>> = [["Turn"] + padded + ["{lesson.last_turn}"]]
  for pupil in lesson.pupils() {
    rows.push([names[pupil]] + lesson.rolls.map(roll => mark(lesson, pupil, roll)))
  }

  unicode.format_table(rows, [])
}

fn mark(lesson: Lesson, pupil: Seat, roll: Roll) -> Text {
  flight = lesson.flight_on(pupil, roll.turn)
    else return if roll.voices.has(pupil) { "h" } else { "." }
  place = if flight.first_turn == roll.turn { "{flight.length}" } else { "~" }
  if flight.caught?.turn == roll.turn { "{place}X" } else { place }
}
