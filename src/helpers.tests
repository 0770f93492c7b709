import ./lesson { Lesson, Seat }
import ./post { Post }
import ./scoreboard { Row }

// Plays the rest of a turn.
pub fn play_roll(edit lesson: Lesson, called: Seat, voices: [Seat]) {
  if lesson.phase is :window { lesson.close_window() }
  lesson.call(called)
  for voice in voices { lesson.answer(voice) }
  lesson.close_roll()
}

// True if anyone is sent these words.
pub fn says(post: Post, words: Str) -> Bool {
  post.letters.any(letter => letter.text.contains(words))
}

// Reads the scoreboard in `text`, from its top row down.
pub fn scoreboard_in(text: Str) -> List<Row> {
  rest = text.cut_text("flying  answering  catching  total so far\n").1
    else panic("there's no scoreboard")
  rest.cut_text("\n\n").0.lines().map(line => {
    cells = line.words().list()
    numbers = cells[1..].map(cell => cell.to_int() else panic("a score is a number"))
    [flying, answering, catching, total] = numbers else panic("a row has four numbers")
    Row { name: cells[0], flying, answering, catching, total }
  })
}
