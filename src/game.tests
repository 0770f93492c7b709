import ./lesson { Length }

const five: List<Text> = ["Sub", "Ann", "Bo", "Cy", "Di"]

type Count = Int where 1 <= it <= 5

fn Post.text_for(self, name: Str) -> Text {
  @letters.filter(letter => letter.to == name).map(letter => letter.text).join("")
}

test "people play a turn, and only the substitute can call or turn around" {
  var post = Post {}
  var game = Game.start(edit post, five, random.new(1))
  game.play(edit post, five, "Ann", :fly(2))
  game.ring(edit post, five)
  game.play(edit post, five, "Bo", each(Move.turn, Move.call("Cy")))
  game.play(edit post, five, "Sub", :call("Zed"))
  game.play(edit post, five, "Sub", :call("Ann"))
  game.play(edit post, five, "Bo", :here)
  game.ring(edit post, five)
  expect post.text_for("Bo").contains("Only the substitute can do that.\n")
  expect post.text_for("Sub") == """

    ===== LESSON 1 OF 5 =====
    Sub is in charge of Ann, Bo, Cy and Di.

    --- Turn 1 of 10. The substitute has 2 looks left. ---
    You write on the blackboard, and listen.
    Whoosh. (1)
    > Type: call NAME (Ann, Bo, Cy, Di). Or first: turn (2 left)
    Zed isn't in the register.
    The substitute calls: "Ann?"
    "Here!" One voice. Ann is marked present.

    --- Turn 2 of 10. The substitute has 2 looks left. ---
    You write on the blackboard, and listen.

    """
}

test "a game ends though nobody types, and everyone has had one lesson" (seed: u64, count: Count) {
  people = five[..count]
  var post = Post {}
  var game = Game.start(edit post, people, random.new(seed))
  while not game.is_over() {
    expect post.alarm.take() is not none
    game.ring(edit post, people)
  }

  text = post.text_for("Sub")
  for name in game.register.names {
    expect text.count("\n{name} is in charge of") == 1
    expect text.count("NOTEBOOK OF {name.upper_ascii()}\n") == 1
  }

  expect text.count("The substitute calls") == 50
  expect text.contains("SCHOOL'S OUT.")
}

test "a pupil who leaves stays in the air, and on returning only listens until the next lesson" {
  var post = Post {}
  var game = Game.start(edit post, five, random.new(1))
  game.play(edit post, five, "Ann", :fly(10))
  game.leave("Ann")

  audience = five + ["Late"]
  post = Post {}
  game.play(edit post, audience, "Ann", :here)
  while game.lesson.phase is not :over {
    expect game.lesson.is_out(1)
    game.ring(edit post, audience)
  }

  expect post.text_for("Ann") == "You're only listening for now.\n" + post.text_for("Late")
  game.ring(edit post, audience)
  expect game.players == audience
  expect game.lesson.substitute == 1 and game.lesson.class_size == 6
}

test "a pupil who answers and then leaves is still one voice" {
  var post = Post {}
  var game = Game.start(edit post, five, random.new(1))
  game.ring(edit post, five)
  game.play(edit post, five, "Sub", :call("Ann"))
  game.play(edit post, five, "Ann", :here)
  game.leave("Ann")
  game.ring(edit post, five)
  expect game.lesson.rolls[0].voices == [1]
}

test "each break is cut short only when every player is ready" {
  people = five[..2]
  var post = Post {}
  var game = Game.start(edit post, people, random.new(1))
  for _ in 0..2 {
    game.play(edit post, people, "Ann", :ready)  // This is too early to count.
    while game.lesson.phase is not :over { game.ring(edit post, people) }
    game.play(edit post, people, "Sub", :ready)
    game.play(edit post, people, "Sub", :ready)
    expect post.alarm == 40
    expect post.text_for("Sub").ends_with("Still reading: Ann.\n")
    game.play(edit post, people, "Ann", :ready)
    expect post.alarm == 0
    game.ring(edit post, people)
  }
}

type Pupil = Int where 1 <= it <= 4

// What happens in one turn. Those who are seated answer in the order of their seats, starting from
// `first_voice`, until there are `voice_count` voices.
data Plan {
  flights: [Length?; 4],
  looks: Bool,
  called: Pupil,
  voice_count: u8,
  first_voice: Pupil,
  other_first_voice: Pupil,
}

// Plays a lesson, and returns what the substitute and a listener are sent up to the bell, with the
// alarm that follows each step.
fn overheard(plans: [Plan], use_other_voices: Bool) -> List<(Text, Text, Size?)> {
  audience = five + ["Late"]
  var log = List<(Text, Text, Size?)>(), post = Post {}
  var game = Game.start(edit post, five, random.new(1))
  for plan in plans {
    for at, flight in plan.flights {
      if flight is some(length) { game.play(edit post, audience, five[at + 1], :fly(length)) }
    }

    game.ring(edit post, audience)
    if plan.looks { game.play(edit post, audience, "Sub", :turn) }
    game.play(edit post, audience, "Sub", :call(five[plan.called]))
    first = if use_other_voices { plan.other_first_voice } else { plan.first_voice }
    for offset in 0..4 {
      if game.lesson.voices.size == plan.voice_count % 3 { break }
      game.play(edit post, audience, five[1 + (first + offset) % 4], :here)
    }

    log.push((post.text_for("Sub"), post.text_for("Late"), post.alarm))
    post = Post {}
    game.ring(edit post, audience)
  }

  expect game.lesson.phase is :over
  until_bell = post.text_for("Sub").cut_text("THE BELL RINGS").0
  log.push((until_bell, post.text_for("Late").cut_text("THE BELL RINGS").0, post.alarm))
  log
}

test "the substitute is sent the same words at the same times, whoever answers" (
  plans: [Plan; 10],
) {
  expect overheard(plans, false) == overheard(plans, true)
}

test "a pupil's moves are told to nobody else, and don't move the clock" (length: Length) {
  var post = Post {}
  var game = Game.start(edit post, five, random.new(1))
  move = each(Move.fly(length), Move.here, Move.turn, Move.call("Bo"), Move.ready)
  for _ in 0..each(0..3) { game.ring(edit post, five) }
  post = Post {}
  game.play(edit post, five, "Ann", move)
  expect post.letters.map(letter => letter.to) == ["Ann"]
  expect post.alarm is none
}
