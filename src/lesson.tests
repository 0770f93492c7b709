// Seat 0 is in charge of pupils 1 to 4.
fn new_lesson() -> Lesson { Lesson.new(5, 0) }

fn Lesson.pass_turn(edit self) {
  @close_window()
  @close_roll()
}

test "a boomerang is out for exactly the turns that it chose" {
  length = each(1..=9)
  var lesson = new_lesson()
  lesson.pass_turn()
  lesson.fly(2, length)
  for turn in 2..=10 {
    expect lesson.is_out(2) == (turn < 2 + length)
    expect not lesson.is_out(1)
    lesson.pass_turn()
  }

  expect lesson.phase is :over
}

test "a flight can't be changed, begun late, or outlast the lesson" {
  var lesson = new_lesson()
  expect lesson.fly(0, 1) fails :not_a_pupil
  lesson.fly(1, 3)
  expect lesson.fly(1, 1) fails :outside
  lesson.close_window()
  expect lesson.fly(2, 1) fails :not_now
  lesson.close_roll()
  expect lesson.fly(2, 10) fails :past_the_bell
}

test "the substitute hears a whoosh for each boomerang that goes out or comes in" {
  var lesson = new_lesson()
  lesson.fly(1, 1)
  lesson.fly(2, 3)
  lesson.pass_turn()
  lesson.fly(1, 2)
  for _ in 0..3 { lesson.pass_turn() }
  expect lesson.heard == [:whooshes(2), :whooshes(2), :whooshes(0), :whooshes(2)]
}
