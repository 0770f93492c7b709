import ./helpers { play_roll }

fn all_points(lesson: Lesson) -> List<Int> { List.filled_by(5, seat => points(lesson, seat)) }

test "a flight earns its length squared once its last turn is finished, unless it's caught" {
  var lesson = Lesson.new(5, 0)
  lesson.fly(1, 4)
  lesson.fly(2, 5)
  for _ in 0..3 {
    play_roll(edit lesson, 2, [])
    expect all_points(lesson) == [2, 0, 0, 0, 0]
  }

  play_roll(edit lesson, 2, [])
  expect all_points(lesson) == [2, 16, 0, 0, 0]
}

test "a catch and an answer count once their turn is finished, even if it's the last" {
  var lesson = Lesson.new(5, 0)
  for _ in 0..each(0, 9) { play_roll(edit lesson, 1, [1]) }
  lesson.fly(1, 1)
  lesson.close_window()
  lesson.turn_around()
  lesson.call(1)
  lesson.answer(2)
  expect all_points(lesson) == [0, 0, 0, 0, 0]
  lesson.close_roll()
  expect all_points(lesson) == [2, 0, 2, 0, 0]
}

test "a lone voice is paid only for saving an absentee" {
  var lesson = Lesson.new(5, 0)
  lesson.fly(1, 1)
  play_roll(edit lesson, 1, [2])
  play_roll(edit lesson, 1, [3])
  play_roll(edit lesson, 4, [4])
  expect all_points(lesson) == [0, 1, 2, 0, 0]
}

test "a chorus costs everyone in it who wasn't called" {
  var lesson = Lesson.new(5, 0)
  play_roll(edit lesson, 1, [1, 2, 3])
  expect all_points(lesson) == [0, 0, -1, -1, 0]
}

test "the last pupil in the room earns five for being the whole class" {
  var lesson = Lesson.new(5, 0)
  lesson.fly(1, 2)
  lesson.fly(2, 2)
  lesson.fly(3, 1)
  play_roll(edit lesson, 1, [4])
  play_roll(edit lesson, 2, [4])
  expect all_points(lesson) == [0, 4, 4, 1, 7]
}
