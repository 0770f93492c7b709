// How the scores are laid out, at the bell and for `score`.
import unicode
import ./lesson { Seat, Sound, found_out }
import ./scoring { catch_points }

pub data Row { name: Text, flying: Int, answering: Int, catching: Int, total: Int }

const secrecy_note =
  "Until the bell, you aren't shown flying, answering, or a second catch of one pupil."

// The highest total comes first, and ties stay in the order of `rows`.
pub fn write(rows: [Row]) -> Text {
  var cells: List<List<Text>> = [["", "flying", "answering", "catching", "total so far"]]
  for row in rows.sorted_by(each => -each.total) {
    cells.push([row.name, "{row.flying}", "{row.answering}", "{row.catching}", "{row.total}"])
  }

  unicode.format_table(cells, [:left, :right, :right, :right, :right])
}

// The scoreboard as far as the substitute may know it, so this mustn't be given the lesson.
// `totals` are those of the earlier lessons. A pupil counts as one catch however often they're
// found out, since knowing whether it was a new flight would show whose the whooshes in between
// were.
pub fn write_as_heard(names: [Text], totals: [Int], substitute: Seat, heard: [Sound]) -> Text {
  finished = of_finished_turns(heard)
  caught = found_out(finished)
  board = write(List.filled_by(names.size, seat => {
    catching = if seat == substitute { catch_points * caught.size } else { 0 }
    Row { name: names[seat], flying: 0, answering: 0, catching, total: totals[seat] + catching }
  }))

  if finished.is_empty() { board } else { "{board}\n{secrecy_note}" }
}

// Each turn's last sound is its reply.
fn of_finished_turns(heard: [Sound]) -> [Sound] {
  last_reply = heard.find_last_where(sound => sound is :reply(_, _)) else return []
  heard[..last_reply + 1]
}
