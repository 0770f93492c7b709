import ./lesson { Lesson, Seat }

// Plays the rest of a turn.
pub fn play_roll(edit lesson: Lesson, called: Seat, voices: [Seat]) {
  if lesson.phase is :window { lesson.close_window() }
  lesson.call(called)
  for voice in voices { lesson.answer(voice) }
  lesson.close_roll()
}
