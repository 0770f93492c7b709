import ./helpers { play_roll }

// Seat 0 is in charge of pupils 1 to 4.
fn new_lesson() -> Lesson { Lesson.new(5, 0) }

fn Lesson.pass_turn(edit self) { play_roll(edit self, 4, [4]) }

test "a boomerang is out for exactly the turns that it chose" {
  length = each(1..=9)
  var lesson = new_lesson()
  lesson.pass_turn()
  lesson.fly(2, length)
  for turn in 2..=10 {
    expect lesson.is_out(2) == (turn < 2 + length)
    expect not lesson.is_out(1)
    lesson.pass_turn()
  }

  expect lesson.phase is :after_bell
}

test "a flight can't be changed, begun late, or outlast the lesson" {
  var lesson = new_lesson()
  expect lesson.fly(0, 1) fails :not_a_pupil
  lesson.fly(1, 3)
  expect lesson.fly(1, 1) fails :outside
  lesson.close_window()
  expect lesson.fly(2, 1) fails :not_now
  lesson.pass_turn()
  expect lesson.fly(2, 10) fails :past_the_bell
}

test "the substitute hears a whoosh for each boomerang that goes out or comes in" {
  var lesson = new_lesson()
  lesson.fly(1, 1)
  lesson.fly(2, 3)
  lesson.pass_turn()
  lesson.fly(1, 2)
  for _ in 0..3 { lesson.pass_turn() }
  expect lesson.heard.filter(sound => sound is :whooshes(_))
    == [:whooshes(2), :whooshes(2), :whooshes(0), :whooshes(2)]
}

test "one voice passes, whoever it belongs to" {
  var lesson = new_lesson()
  lesson.fly(1, 2)
  called = each(1, 2)
  play_roll(edit lesson, called, [each(2, 3, 4)])
  expect lesson.heard.last() == :reply(called, :one_voice)
  expect lesson.flights[0].caught is none
}

test "silence or a chorus exposes only the absentee, who can't turn back" {
  var lesson = new_lesson()
  lesson.fly(1, 3)
  lesson.fly(2, 3)
  mistake = each(Mistake.all)
  play_roll(edit lesson, 1, if mistake is :silence { [] } else { [3, 4] })
  expect lesson.heard.last() == :reply(1, :exposed(mistake))
  expect lesson.flights[1].caught is none
  expect lesson.is_out(1)

  play_roll(edit lesson, 1, [])
  expect lesson.flights[0].caught == Catch { turn: 1, cause: :roll(mistake) }
}

test "a pupil who has landed can't be exposed" {
  var lesson = new_lesson()
  lesson.fly(1, 1)
  lesson.pass_turn()
  play_roll(edit lesson, 1, [])
  expect lesson.heard.last() == :reply(1, :false_alarm(:silence))
  expect lesson.flights[0].caught is none
}

test "only a seated pupil can answer, once, after the call" {
  var lesson = new_lesson()
  lesson.fly(1, 1)
  lesson.close_window()
  expect lesson.answer(2) fails :not_now
  expect lesson.call(0) fails :not_a_pupil
  lesson.call(1)
  expect lesson.call(2) fails :not_now
  expect lesson.answer(0) fails :not_a_pupil
  expect lesson.answer(1) fails :outside
  lesson.answer(2)
  expect lesson.answer(2) fails :already_answered
  expect lesson.voices == [2]
}

test "turning around catches everyone who is out, and works twice" {
  var lesson = new_lesson()
  lesson.fly(1, 1)
  lesson.fly(2, 5)
  lesson.pass_turn()
  lesson.fly(3, 1)
  expect lesson.turn_around() fails :not_now
  lesson.close_window()
  lesson.turn_around()
  expect lesson.heard.last() == :look([2, 3])
  expect lesson.flights.map(flight => flight.caught is not none) == [false, true, true]
  expect lesson.turn_around() fails :already_looked

  lesson.pass_turn()
  lesson.close_window()
  lesson.turn_around()
  expect lesson.heard.last() == :look([2])

  lesson.pass_turn()
  lesson.close_window()
  expect lesson.turn_around() fails :no_looks_left
}

test "a lesson of any length has room for a flight to its bell, and no longer" {
  turns = each(6..=20)
  var lesson = Lesson.new(5, 0, turns)
  lesson.fly(1, turns)
  for turn in 1..=turns {
    expect lesson.phase is :window and lesson.turn == turn and lesson.is_out(1)
    if turn > 1 { expect lesson.fly(2, turns - turn + 2) fails :past_the_bell }
    lesson.pass_turn()
  }

  expect lesson.phase is :after_bell
}
