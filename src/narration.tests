import ./helpers { play_roll }

const class: List<Text> = ["Sub", "Ann", "Bo", "Cy", "Di"]

expect describe(:whooshes(3), class) == "Whoosh, whoosh, whoosh. (3)"
expect describe(:whooshes(0), class) == "Not a sound from the window."
expect describe(:look([]), class) == "The substitute TURNS AROUND! Everyone is seated, and beaming."

expect describe(:look([1, 3, 4]), class)
  == "The substitute TURNS AROUND! Caught outside: Ann, Cy and Di."

expect describe(:reply(2, :exposed(:silence)), class) == "Silence. Bo is EXPOSED!"
expect describe(:reply(2, :false_alarm(:silence)), class) == "Silence. But Bo is seated after all."

expect substitute_prompt(class, 2, false, 1)
  == "> Type: call NAME or call #NUMBER (#1 Sub, #2 Ann, #4 Cy, #5 Di)."

test "seated pupils see who is out, and hear who answered" {
  var lesson = Lesson.new(5, 0)
  lesson.fly(1, 3)
  lesson.close_window()
  expect aside(lesson, class, 2) == "Empty seats: Ann."
  lesson.call(1)
  expect aside(lesson, class, 2) == "> Ann is OUT! Leave it to Cy and Di, or quick, type: here"
  lesson.answer(3)
  lesson.close_roll()
  expect aside(lesson, class, 2) == "That was Cy."
  expect aside(lesson, class, 3) == "That was you."
  expect aside(lesson, class, 1) == "You owe somebody a favor."
  expect window_prompt(lesson, 1) == "You're in the air, with 9 points at stake. 2 turns to go."
}

test "a pupil is told once that their flight is lost" {
  var lesson = Lesson.new(5, 0)
  lesson.fly(1, 2)
  lesson.close_window()
  lesson.turn_around()
  expect aside(lesson, class, 1) == "You lose this flight's 4 points, and there's no turning back."
  for _ in 0..2 {
    play_roll(edit lesson, 1, [])
    expect aside(lesson, class, 1) is none
  }

  expect window_prompt(lesson, 1).starts_with("You drop into your seat with 0 points.\n")
}

test "what a pupil sees doesn't give away the length of someone else's flight" {
  var lesson = Lesson.new(5, 0)
  lesson.fly(1, each(2..=10))
  lesson.close_window()
  expect aside(lesson, class, 2) == "Empty seats: Ann."
  play_roll(edit lesson, 1, [])
  expect aside(lesson, class, 2) is none
  expect window_prompt(lesson, 2) == "> Sit tight, or type: fly TURNS (up to 9)"
}

test "a pupil in the air is told nothing about someone else's roll" {
  var lesson = Lesson.new(5, 0)
  lesson.fly(1, each(1, 2))
  lesson.fly(2, 1)
  lesson.close_window()
  expect aside(lesson, class, 1) is none
  lesson.call(each(2, 3))
  expect aside(lesson, class, 1) is none
  lesson.answer(4)
  lesson.close_roll()
  expect aside(lesson, class, 1) is none
}

expect turn_heading(1, 6, 2) == "\n--- Turn 1 of 6. The substitute has 2 looks left. ---"
expect window_prompt(Lesson.new(5, 0, 20), 1) == "> Sit tight, or type: fly TURNS (up to 20)"
