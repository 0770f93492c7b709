import ./helpers { says, scoreboard_in }
import ./lesson { Length, Phase, Sound, Turn }
import ./names { listed }
import ./post { AlarmRequest, Letter }
import ./scoreboard { Row }
import ./timetable { Pace }

const five: List<Text> = ["Sub", "Ann", "Bo", "Cy", "Di"]
const computers: List<Text> = ["Wattle", "Mulga", "Myrtle", "Ash"]

type Count = Int where 1 <= it <= 5

fn Post.text_for(self, name: Str) -> Text {
  @letters.filter(letter => letter.to == name).map(letter => letter.text).join("")
}

fn without(name: Str, people: [Text]) -> List<Text> { people.filter(other => other != name) }

test "people play a turn, and only the substitute can call or turn around" {
  var post = Post {}
  var game = Game.start(edit post, five, random.new(1))
  game.play(edit post, five, "Ann", :fly(2))
  game.ring(edit post, five)
  game.play(edit post, five, "Bo", each(Move.turn, Move.call(:named("Cy"))))
  game.play(edit post, five, "Sub", :call(:named("Zed")))
  game.play(edit post, five, "Sub", :call(:named("Ann")))
  game.play(edit post, five, "Bo", :here)
  game.ring(edit post, five)
  expect post.text_for("Bo").contains("Only the substitute can do that.\n")
  expect post.text_for("Sub") == """

    ===== LESSON 1 OF 5 =====
    Sub is in charge of Ann, Bo, Cy and Di.

    --- Turn 1 of 10. The substitute has 2 looks left. ---
    You write on the blackboard, and listen.
    Whoosh. (1)
    > Type: call NAME or call #NUMBER (#2 Ann, #3 Bo, #4 Cy, #5 Di). Or first: turn (2 left)
    Zed isn't in the register.
    The substitute calls: "Ann?"
    "Here!" One voice. Ann is marked present.

    --- Turn 2 of 10. The substitute has 2 looks left. ---
    You write on the blackboard, and listen.

    """
}

test "a game ends though nobody types, and everyone has had one lesson" (seed: u64, count: Count) {
  people = five[..count]
  var post = Post {}
  var game = Game.start(edit post, people, random.new(seed))
  while not game.is_over() {
    expect replace(edit post.alarm, :keep) is :set(_)
    game.ring(edit post, people)
  }

  text = post.text_for("Sub")
  for name in game.register.names {
    expect text.count("\n{name} is in charge of") == 1
    expect text.count("NOTEBOOK OF {name.upper_ascii()}\n") == 1
  }

  expect text.count("The substitute calls") == 50
  expect text.contains("SCHOOL'S OUT.")
}

test "a pupil who leaves stays in the air, and on returning only listens until the bell" {
  var post = Post {}
  var game = Game.start(edit post, five, random.new(1))
  game.play(edit post, five, "Ann", :fly(10))
  game.leave(edit post, without("Ann", five), "Ann")

  audience = five + ["Late"]
  post = Post {}
  game.play(edit post, audience, "Ann", :here)
  while not game.is_in_break() {
    expect game.lesson.is_out(1)
    game.ring(edit post, audience)
  }

  expect post.text_for("Ann")
    == "You're only listening for now.\n"
      + post.text_for("Late")
      + "> When you've read enough, type: ready\n"
  game.ring(edit post, audience)
  expect game.players == audience
  expect game.lesson.substitute == 1 and game.lesson.class_size == 6
}

test "a pupil who answers and then leaves is still one voice" {
  var post = Post {}
  var game = Game.start(edit post, five, random.new(1))
  game.ring(edit post, five)
  game.play(edit post, five, "Sub", :call(:named("Ann")))
  game.play(edit post, five, "Ann", :here)
  game.leave(edit post, without("Ann", five), "Ann")
  game.ring(edit post, five)
  expect game.lesson.rolls[0].voices == [1]
}

test "each break is cut short only when every player is ready" {
  people = five[..2]
  var post = Post {}
  var game = Game.start(edit post, people, random.new(1))
  for _ in 0..2 {
    game.play(edit post, people, "Ann", :ready)  // This is too early to count.
    while not game.is_in_break() { game.ring(edit post, people) }
    game.play(edit post, people, "Sub", :ready)
    game.play(edit post, people, "Sub", :ready)
    expect post.alarm == :set(40)
    expect post.text_for("Sub").ends_with("Still reading: Ann.\n")
    game.play(edit post, people, "Ann", :ready)
    expect post.alarm == :set(0)
    game.ring(edit post, people)
  }
}

test "leaving doesn't cut the break short for someone who is still reading, or only listening" {
  people = five[..each(1, 3)]
  var post = Post {}
  var game = Game.start(edit post, people, random.new(1))
  while not game.is_in_break() { game.ring(edit post, people + ["Late"]) }
  if people.size == 3 { game.play(edit post, people, "Ann", :ready) }
  game.leave(edit post, people[1..] + ["Late"], "Sub")
  expect post.alarm == :set(40)
}

test "the break lasts its time at each pace" (pace: Pace) {
  var post = Post {}
  var game = Game.start(edit post, five, random.new(1), Timetable { pace })
  while not game.is_in_break() { game.ring(edit post, five) }
  expect post.alarm == :set(at_pace(pace, 40, 20))
}

// What the substitute and a listener are sent before the bell, and the alarm that comes with it.
data Overheard { substitute: Text, listener: Text, alarm: AlarmRequest }

// Has both of them ask for the score, and empties the post.
fn Game.overhear(self, edit post: Post) -> Overheard {
  var sent = replace(edit post, Post {})
  for name in ["Sub", "Late"] { sent.tell(name, @score_for(name)) }
  Overheard {
    substitute: sent.text_for("Sub").cut_text("THE BELL RINGS").0,
    listener: sent.text_for("Late").cut_text("THE BELL RINGS").0,
    alarm: sent.alarm,
  }
}

type Pupil = Int where 1 <= it <= 4

// What happens in one turn. Those who are seated answer in the order of their seats, starting from
// `first_voice`, until there are `voice_count` voices.
data Plan {
  flights: [Length?; 4],
  looks: Bool,
  called: Pupil,
  voice_count: u8,
  first_voice: Pupil,
  other_first_voice: Pupil,
}

// Plays a lesson, and returns what's overheard in each turn and at the bell.
fn overheard_answers(plans: [Plan], use_other_voices: Bool) -> List<Overheard> {
  audience = five + ["Late"]
  var log = List<Overheard>(), post = Post {}
  var game = Game.start(edit post, five, random.new(1))
  for plan in plans {
    for at, flight in plan.flights {
      if flight is some(length) { game.play(edit post, audience, five[at + 1], :fly(length)) }
    }

    game.ring(edit post, audience)
    if plan.looks { game.play(edit post, audience, "Sub", :turn) }
    game.play(edit post, audience, "Sub", :call(:named(five[plan.called])))
    first = if use_other_voices { plan.other_first_voice } else { plan.first_voice }
    for offset in 0..4 {
      if game.lesson.voices.size == plan.voice_count % 3 { break }
      game.play(edit post, audience, five[1 + (first + offset) % 4], :here)
    }

    log.push(game.overhear(edit post))
    game.ring(edit post, audience)
  }

  expect game.is_in_break()
  log.push(game.overhear(edit post))
  log
}

test "the substitute is sent the same words at the same times, whoever answers" (
  plans: [Plan; 10],
) {
  expect overheard_answers(plans, false) == overheard_answers(plans, true)
}

// One turn of a lesson in which nobody is found out, since Di stays behind and answers to every
// name. If `called` is none, the substitute dithers.
data QuietTurn { flights: [Length?; 3], called: Pupil? }

// Plays a lesson, and returns what's overheard at each step. `flyers` says who takes each of a
// turn's three flights.
fn overheard_flights(turns: [QuietTurn], flyers: [Text]) -> List<Overheard> {
  audience = five + ["Late"]
  var log = List<Overheard>(), post = Post {}
  var game = Game.start(edit post, five, random.new(1))
  for turn in turns {
    var steps = List<Step>()
    for at, flight in turn.flights {
      if flight is some(length) { steps.push(:move(flyers[at], :fly(length))) }
    }

    call: Step = if turn.called is some(pupil) {
      :move("Sub", :call(:named(five[pupil])))
    } else {
      :ring
    }

    for step in steps + [:ring, call, :move("Di", :here), :ring] {
      if step is :move(name, move) {
        game.play(edit post, audience, name, move)
      } else {
        game.ring(edit post, audience)
      }

      log.push(game.overhear(edit post))
    }
  }

  expect game.is_in_break()
  log
}

test "the substitute is sent the same words at the same times, whoever flies" (
  turns: [QuietTurn; 10],
  seed: u64,
) {
  var flyers = copy five[1..4], rng = random.new(seed)
  rng.shuffle(edit flyers)
  expect overheard_flights(turns, flyers) == overheard_flights(turns, five[1..4])
}

test "a pupil who answers can't tell whether anyone else has" {
  var post = Post {}
  var game = Game.start(edit post, five, random.new(1))
  game.play(edit post, five, "Ann", :fly(1))
  game.ring(edit post, five)
  game.play(edit post, five, "Sub", :call(:named(each("Ann", "Bo", "Cy"))))
  for name in five[3..each(3..=5)] { game.play(edit post, five, name, :here) }
  post = Post {}
  game.play(edit post, five, "Bo", :here)
  expect post.text_for("Bo") == "You say \"here\", and hope.\n"
}

test "a pupil's moves are told to nobody else, and don't move the clock" (length: Length) {
  var post = Post {}
  var game = Game.start(edit post, five, random.new(1))
  move = each(
    Move.fly(length),
    Move.here,
    Move.turn,
    Move.call(:named("Bo")),
    Move.ready,
    Move.pause,
    Move.resume,
    Move.stop,
  )
  for _ in 0..each(0..3) { game.ring(edit post, five) }
  post = Post {}
  game.play(edit post, five, "Ann", move)
  expect post.letters.map(letter => letter.to) == ["Ann"]
  expect post.alarm is :keep
}

const visitors: List<Text> = ["Sub", "Ann", "Bo", "Cy", "Di", "Ed", "Flo"]

// A game in which people come, go and type at random. `post` has what the latest step sent.
type Rabble { game: Game, audience: List<Text>, post: Post, dice: Rng }

type Step = arrive(Text) | leave(Text) | move(Text, Move) | ring

fn Rabble.new(seed: u64, count: Count, chosen: Timetable) -> Rabble {
  var post = Post {}
  game = Game.start(edit post, five[..count], random.stream(seed, 0), chosen)
  Rabble { game, audience: copy five[..count], post, dice: random.stream(seed, 1) }
}

fn Rabble.choose_step(edit self) -> Step {
  name = visitors[@dice.below(visitors.size)]
  if @dice.chance(0.02) {
    if not @audience.has(name) { return :arrive(name) }
    if @audience.size > 1 { return :leave(name) }
  }

  if not @audience.has(name) or @dice.chance(0.1) { return :ring }
  if @dice.chance(0.003) { return :move(name, :pause) }

  // Nobody votes in a break, so that the game is played out.
  if not @game.is_in_break() and @dice.chance(0.02) { return :move(name, :stop) }
  :move(name, match @dice.below(11) {
    0 => :fly(@dice.between(1, @game.timetable.turns))
    1 => :fly(@dice.between(1, 3))
    2..=4 => :here
    5..=6 => :call(:named(@game.register.names[@dice.below(@game.register.names.size)]))
    7 => :call(:numbered(@dice.between(1, @game.register.names.size)))
    8 => :turn
    9 => :resume
    else => :ready
  })
}

fn Rabble.take_step(edit self, step: Step) {
  @post = Post {}
  match step {
    :arrive(name) => {
      @audience.push(name)
      _ = @game.arrive(name)
    }
    :leave(name) => {
      @audience.retain(member => member != name)
      @game.leave(edit @post, @audience, name)
    }
    :move(name, move) => @game.play(edit @post, @audience, name, move)
    :ring => @game.ring(edit @post, @audience)
  }
}

test "calling a number does just what calling that name does, whoever tries it and when" (
  seed: u64,
  count: Count,
  chosen: Timetable,
) {
  var rabble = Rabble.new(seed, count, chosen)
  while rabble.game.register.in_charge < 2 {
    rabble.take_step(rabble.choose_step())
    caller = rabble.audience[rabble.dice.below(rabble.audience.size)]
    seat = rabble.dice.below(rabble.game.register.names.size)
    var by_name = copy rabble, by_number = copy rabble
    by_name.take_step(:move(caller, :call(:named(rabble.game.register.names[seat]))))
    by_number.take_step(:move(caller, :call(:numbered(seat + 1))))
    expect by_number.post == by_name.post and by_number.game.lesson == by_name.game.lesson
  }
}

// README.md's table of points, worked out without src/scoring.stet: for flying, for answering and
// for catching, in the first `turns` turns.
fn plain_points(lesson: Lesson, seat: Seat, turns: Int) -> [Int; 3] {
  var flying = 0, answering = 0, catching = 0
  for flight in lesson.flights {
    if flight.caught is some(caught) {
      if lesson.substitute == seat and caught.turn <= turns { catching += 2 }
    } else if flight.pupil == seat and flight.first_turn + flight.length - 1 <= turns {
      flying += flight.length * flight.length
    }
  }

  for roll in lesson.rolls[..turns] {
    if not roll.voices.has(seat) or roll.called == seat { continue }
    out = lesson.flights.filter(flight => 0 <= roll.turn - flight.first_turn < flight.length)
    if roll.voices.size > 1 {
      answering -= 1
    } else if out.any(flight => flight.pupil == roll.called) {
      answering += if out.size == lesson.class_size - 2 { 5 } else { 2 }
    }
  }

  [flying, answering, catching]
}

fn row_for(name: Str, points: [Int; 3], total: Int) -> Row {
  Row { name, flying: points[0], answering: points[1], catching: points[2], total }
}

test "each scoreboard adds up all that has been earned, and the highest total wins" (
  seed: u64,
  count: Count,
  chosen: Timetable,
) {
  var rabble = Rabble.new(seed, count, chosen), totals = Map<Text, Int>()
  while not rabble.game.is_over() {
    was_in_break = rabble.game.is_in_break()
    rabble.take_step(rabble.choose_step())
    if was_in_break or not rabble.game.is_in_break() { continue }

    var rows = List<Row>()
    for seat, name in rabble.game.register.names {
      points = plain_points(rabble.game.lesson, seat, chosen.turns)
      totals.get_or_insert(name, 0) += points.sum()
      rows.push(row_for(name, points, totals[name]))
    }

    rows.sort_by(row => -row.total)
    for name in rabble.audience { expect scoreboard_in(rabble.post.text_for(name)) == rows }
  }

  winners = totals.keys().filter(name => totals[name] == totals.values().max())
  for name in rabble.audience {
    expect rabble.post.text_for(name).ends_with("Top of the class: {listed(winners)}.\n")
  }
}

test "everyone with a seat has one lesson in charge, whoever types, leaves, returns or is late" (
  seed: u64,
  count: Count,
  chosen: Timetable,
) {
  var rabble = Rabble.new(seed, count, chosen)
  var owed = five[..count] + computers[..5 - count]
  var text = rabble.post.text_for("Sub")
  while not rabble.game.is_over() {
    step = rabble.choose_step()
    is_next_lesson = step is :ring and rabble.game.is_in_break()
    rabble.take_step(step)
    text.add(rabble.post.text_for(rabble.audience[0]))

    // Everyone who is there when a lesson begins plays in it, and is owed one of their own.
    if is_next_lesson {
      for name in rabble.audience { owed.push_unique(name) }
      expect rabble.game.players == rabble.audience
    }
  }

  lessons = text.split_text("===== LESSON ").list()[1..]
  expect lessons.size == owed.size
  for at, name in owed {
    expect lessons[at].starts_with("{at + 1} OF ")
    expect lessons[at].contains("\n{name} is in charge of ")
    expect lessons[at].count("The substitute calls") == chosen.turns
    expect lessons[at].count("NOTEBOOK OF {name.upper_ascii()}\n") == 1
  }
}

test "someone who arrives in the last lesson, or finds the register full, only listens" {
  people = List.filled_by(each(5, 30), at => "P{at}")
  var post = Post {}
  var game = Game.start(edit post, people, random.new(1))
  arrives_in = if people.size == 30 { 0 } else { 4 }
  while game.register.in_charge < arrives_in { game.ring(edit post, people) }

  audience = people + ["Late"]
  while not game.is_over() and game.register.in_charge < arrives_in + 2 {
    game.ring(edit post, audience)
    post = Post {}
    game.play(edit post, audience, "Late", :here)
    expect post.text_for("Late") == "You're only listening for now.\n"
  }

  expect game.register.names == people
}

// All that may decide what's sent to someone who faces the blackboard. It has no flights and no
// voices.
data Blackboard {
  names: List<Text>,
  players: List<Text>,
  timetable: Timetable,
  substitute: Seat,
  turn: Int,
  phase: Phase,
  is_paused: Bool,
  had_pause: Set<Text>,
  away: List<Text>,
  looks: List<Turn>,
  heard: List<Sound>,
}

fn Game.blackboard(self) -> Blackboard {
  Blackboard {
    names: @register.names,
    players: @players,
    timetable: @timetable,
    substitute: @lesson.substitute,
    turn: @lesson.turn,
    phase: @lesson.phase,
    is_paused: @pauses.is_on,
    had_pause: @pauses.asked,
    away: @pauses.awaited,
    looks: @lesson.looks,
    heard: @lesson.heard,
  }
}

fn Blackboard.is_teaching(self, name: Str) -> Bool {
  @players.has(name) and @names[@substitute] == name
}

// What the substitute is told about a move of theirs that makes no sound.
fn Blackboard.reply(self, move: Move) -> Str {
  name = @names[@substitute]
  match move {
    :resume if @is_paused and @away.has(name) => "Someone else is still away."
    _ if @is_paused => "The class is paused."
    :pause if @had_pause.has(name) => "You've had your pause for this game."
    :pause => "You'll get your pause before the next turn."
    :fly(_) | :here => "The substitute isn't a pupil."
    :turn if @looks.size == 2 => "You've already turned around twice."
    :turn if @phase is :calling => "You've only just looked."
    :call(_) if @phase is :calling => "The substitute isn't a pupil."
    :turn | :call(_) | :ready | :resume | :stop => "This isn't the moment for that."
  }
}

// Every word that a step should send to the substitute, or to someone who is only listening.
fn script(before: Blackboard, after: Blackboard, step: Step, name: Str) -> Text {
  is_teaching = before.is_teaching(name)
  if after.heard == before.heard and after.is_paused == before.is_paused {
    :move(mover, move) = step else return ""
    if mover != name { return "" }
    return if is_teaching { "{before.reply(move)}\n" } else { "You're only listening for now.\n" }
  }

  var text = ""
  if is_teaching and step is :ring and before.phase is :calling {
    text.add("You dither, and read out the first name you see.\n")
  }

  for sound in after.heard[before.heard.size..] {
    text.add("{narration.describe(sound, after.names)}\n")
  }

  looks_left = 2 - after.looks.size
  if is_teaching and after.phase is :calling {
    may_look = looks_left > 0 and not after.looks.has(after.turn)
    text.add("{narration.substitute_prompt(after.names, after.substitute, may_look, looks_left)}\n")
  }

  if after.is_paused {
    text.add("The class is paused.\n")
    if is_teaching and after.away.has(name) { text.add("> When you're back, type: resume\n") }
  } else if after.phase is :window {
    looks = looks_left.with_noun("look", "looks")
    turns = after.timetable.turns
    text.add("\n--- Turn {after.turn} of {turns}. The substitute has {looks} left. ---\n")
    if is_teaching { text.add("You write on the blackboard, and listen.\n") }
  }

  text
}

// How long something lasts at `pace`, given its time at the other two.
fn at_pace(pace: Pace, normal: Size, fast: Size) -> Size {
  match pace {
    :slow => 2 * normal
    :normal => normal
    :fast => fast
  }
}

// The alarm that a step should set.
fn alarm_after(before: Blackboard, after: Blackboard, step: Step) -> AlarmRequest {
  if after.phase == before.phase and after.is_paused == before.is_paused and step is not :ring {
    return :keep
  }

  if after.is_paused { return :set(120) }
  pace = after.timetable.pace
  :set(match after.phase {
    :window => at_pace(pace, 7, 4)
    :calling if after.players.has(after.names[after.substitute]) => at_pace(pace, 12, 8)
    :calling => at_pace(pace, 3, 2)
    :answering(_) => at_pace(pace, 4, 3)
    :after_bell => panic("the bell has rung")
  })
}

test "whoever plays, the substitute's words and times follow from the blackboard alone" (
  seed: u64,
  count: Count,
  chosen: Timetable,
) {
  var rabble = Rabble.new(seed, count, chosen)
  while not rabble.game.is_over() {
    before = rabble.game.blackboard()
    step = rabble.choose_step()
    rabble.take_step(step)
    after = rabble.game.blackboard()
    if before.phase is :after_bell or after.phase is :after_bell { continue }

    expect rabble.post.alarm == alarm_after(before, after, step)
    for name in rabble.audience {
      if after.is_teaching(name) or not after.players.has(name) {
        expect rabble.post.text_for(name) == script(before, after, step, name)
      }
    }
  }
}

test "the computer answers as a seated pupil would, and never plays for someone who is there" (
  seed: u64,
  count: Count,
  chosen: Timetable,
) {
  var rabble = Rabble.new(seed, count, chosen)
  while not rabble.game.is_over() {
    step = rabble.choose_step()
    if step is not :ring or rabble.game.is_in_break() {
      rabble.take_step(step)
      continue
    }

    before = rabble.game.lesson
    players = rabble.game.players
    rabble.take_step(step)
    game = rabble.game
    seated = before.pupils().filter(pupil => not before.is_out(pupil))
    unmanned = seated.filter(pupil => not players.has(game.register.names[pupil]))
    expect game.lesson.flights[before.flights.size..].all(flight => unmanned.has(flight.pupil))
    if players.has(game.register.names[before.substitute]) {
      expect game.lesson.looks == before.looks
    }

    :answering(called) = before.phase else continue
    voices = game.lesson.rolls[before.turn - 1].voices
    expect voices[before.voices.size..].all(voice => {
      unmanned.has(voice) and (voice == called or not seated.has(called))
    })

    for pupil in unmanned {
      if pupil == called or seated == [pupil] { expect voices.has(pupil) }
    }
  }
}

test "a computer pupil can't tell whether a person has answered" (seed: u64) {
  people = five[..3]
  var post = Post {}
  var quiet = Game.start(edit post, people, random.new(seed))
  quiet.play(edit post, people, "Ann", :fly(1))
  quiet.ring(edit post, people)
  quiet.play(edit post, people, "Sub", :call(:named("Ann")))
  var answered = copy quiet
  answered.play(edit post, people, "Bo", :here)
  quiet.ring(edit post, people)
  answered.ring(edit post, people)
  expect answered.lesson.rolls[0].voices == [Seat(2)] + quiet.lesson.rolls[0].voices
}

// Returns the lessons of ten games in which nobody types. With two people, the second leaves at
// once.
fn unattended_lessons(people: [Text], chosen: Timetable = Timetable {}) -> List<Lesson> {
  var lessons = List<Lesson>()
  for seed in 0..10 {
    var post = Post {}
    var game = Game.start(edit post, people, random.new(seed), chosen)
    for name in people[1..] { game.leave(edit post, people[..1], name) }
    while not game.is_over() {
      post = Post {}
      game.ring(edit post, people[..1])
      if game.is_in_break() { lessons.push(game.lesson) }
    }
  }

  lessons
}

test "each computer pupil flies and covers, and so does the seat of someone who has left" {
  // The people, a seat that the computer plays, and the longest flight that it takes.
  (people, seat, longest) = each((1, 1, 2), (1, 2, 6), (1, 3, 4), (1, 4, 3), (2, 1, 4))
  lessons = unattended_lessons(five[..people]).filter(lesson => lesson.substitute != seat)
  flights = lessons.flat_map(lesson => lesson.flights.filter(flight => flight.pupil == seat))
  expect flights.size >= lessons.size
  expect Set.of(flights.map(flight => Int(flight.length)))
    == Set.of(List.filled_by(longest, at => at + 1))
  expect lessons.any(lesson => lesson.rolls.any(roll => roll.was_out and roll.voices == [seat]))
}

test "a computer substitute uses both looks, and calls on everyone" {
  chosen = Timetable { turns: each(6, 10, 20) }
  lessons = unattended_lessons(five[..1], chosen).filter(lesson => lesson.substitute == 1)
  expect lessons.all(lesson => lesson.looks.size == 2)
  called = lessons.flat_map(lesson => lesson.rolls.map(roll => roll.called))
  expect Set.of(called) == Set.of([Seat(0), 2, 3, 4])
}

// Returns what a computer substitute hears and does until it first turns around. The second turn
// has one whoosh, which is either Ann landing or Bo joining her outside. Di answers to every name.
fn heard_by_computer(seed: u64, stay_out: Bool) -> List<Sound> {
  var post = Post {}
  var game = Game.start(edit post, five, random.new(seed))
  game.leave(edit post, five[1..], "Sub")
  game.play(edit post, five, "Ann", :fly(if stay_out { 10 } else { 1 }))
  while game.lesson.looks.is_empty() {
    if stay_out and game.lesson.turn == 2 { game.play(edit post, five, "Bo", :fly(9)) }
    game.play(edit post, five, "Di", :here)
    game.ring(edit post, five)
  }

  game.lesson.heard.filter(sound => sound is not :look(_))
}

test "a computer substitute goes by what it hears, and not by who is out" (seed: u64) {
  expect heard_by_computer(seed, true) == heard_by_computer(seed, false)
}

// Everyone's letters, in order, without those about a pause.
fn without_pauses(letters: [Letter]) -> List<Letter> {
  letters.filter(letter => not letter.text.contains("pause") and not letter.text.contains("resume"))
}

// `steady` is the same game, except that nobody in it pauses, and it misses whatever is typed
// during a pause. The computer's dice are the same in both.
test "a game with pauses has the same words, flights and points as one without" (
  seed: u64,
  count: Count,
  chosen: Timetable,
) {
  var rabble = Rabble.new(seed, count, chosen)
  var steady = copy rabble, read = List<Letter>(), steady_read = List<Letter>()
  while not rabble.game.is_over() {
    step = rabble.choose_step()
    is_skipped = match step {
      :move(_, move) => rabble.game.pauses.is_on or move is :pause
      :ring => rabble.game.pauses.is_on
      :arrive(_) | :leave(_) => false
    }

    // Someone who came or went during a pause would get its turn's heading in only one game.
    if rabble.game.pauses.is_on and not is_skipped { continue }

    was_paused = rabble.game.pauses.is_on
    rabble.take_step(step)
    if not is_skipped {
      steady.take_step(step)
      steady_read += steady.post.letters
    }

    if not is_skipped or (was_paused and not rabble.game.pauses.is_on) {
      read += without_pauses(rabble.post.letters)
    }

    expect rabble.game.lesson == steady.game.lesson and rabble.game.register == steady.game.register
    if not rabble.game.pauses.is_on {
      expect replace(edit read, []) == replace(edit steady_read, [])
    }
  }
}

// The rules of a pause, worked out from the steps and from what the players read.
type PauseModel { asked: Set<Text> = Set(), waiting: Set<Text> = Set(), is_on: Bool = false }

// Returns what the one who moves should be told, if it's about a pause.
fn PauseModel.follow(edit self, step: Step, players: [Text]) -> Text? {
  match step {
    :leave(name) => _ = @waiting.swap_remove(name)
    :ring => if @is_on { @waiting = Set() }
    :arrive(_) => {}
    :move(name, _) if not players.has(name) => return "You're only listening for now."
    :move(name, :resume) if @is_on and @waiting.has(name) => {
      _ = @waiting.swap_remove(name)
      if not @waiting.is_empty() { return "Someone else is still away." }
    }
    :move(_, _) if @is_on => return "The class is paused."
    :move(_, :resume) => return "This isn't the moment for that."
    :move(name, :pause) => {
      if not @asked.add(name) { return "You've had your pause for this game." }
      _ = @waiting.add(name)
      return "You'll get your pause before the next turn."
    }
    :move(_, _) => {}
  }

  none
}

test "a pause comes before a turn, waits for those who asked, and no seat gets two" (
  seed: u64,
  count: Count,
) {
  var rabble = Rabble.new(seed, count, Timetable { turns: 6 }), model = PauseModel {}
  while not rabble.game.is_over() {
    var step = rabble.choose_step()
    if step is :move(name, _) and rabble.dice.chance(0.02) { step = :move(name, :pause) }
    reply = model.follow(step, rabble.game.players)
    rabble.take_step(step)
    post = rabble.post
    if reply is some(line) and step is :move(name, _) {
      expect post == Post { letters: [Letter { to: name, text: "{line}\n" }] }
      continue
    }

    is_roll_over = ["is marked present", "EXPOSED", "seated after all"].any(end => says(post, end))
    is_due = says(post, "===== LESSON") or (is_roll_over and not says(post, "THE BELL RINGS"))
    expect says(post, "--- Turn") == ((is_due or model.is_on) and model.waiting.is_empty())
    expect (post.alarm == :set(120)) == (is_due and not model.waiting.is_empty())
    model.is_on = (is_due or model.is_on) and not model.waiting.is_empty()
    if not (is_due and model.is_on) { continue }

    for name in rabble.audience {
      prompt = if model.waiting.has(name) { "> When you're back, type: resume\n" } else { "" }
      expect post.text_for(name).ends_with("\nThe class is paused.\n{prompt}")
    }
  }
}

test "leaving withdraws a request, and returning doesn't earn another pause" {
  var post = Post {}
  var game = Game.start(edit post, five, random.new(1))
  game.play(edit post, five, "Ann", :pause)
  game.leave(edit post, without("Ann", five), "Ann")
  while game.register.in_charge == 0 { game.ring(edit post, five) }
  game.play(edit post, five, "Ann", :pause)
  expect post.text_for("Ann").ends_with("You've had your pause for this game.\n")
  expect not says(post, "The class is paused.")
}

test "a pause that's asked for in the game's last turn never comes" {
  var post = Post {}
  var game = Game.start(edit post, five, random.new(1))
  while game.register.in_charge < 4 or game.lesson.turn < 10 { game.ring(edit post, five) }
  game.play(edit post, five, "Ann", :pause)
  while not game.is_over() { game.ring(edit post, five) }
  expect says(post, "You'll get your pause") and not says(post, "The class is paused.")
}

test "a game stops just when more than half of those still playing have voted in one break" (
  seed: u64,
  count: Count,
) {
  var rabble = Rabble.new(seed, count, Timetable { turns: 6 })
  var playing = copy five[..count], seated = Set.of(playing), voters = Set<Text>(), is_break = false
  while not rabble.game.is_over() {
    var step = rabble.choose_step()
    if is_break and step is :move(name, _) {
      if rabble.dice.chance(0.3) {
        step = :move(name, :stop)
      } else if rabble.audience.size > 1 and rabble.dice.chance(0.1) {
        step = :leave(name)
      }
    }

    rabble.take_step(step)
    post = rabble.post
    match step {
      :ring => {
        is_break = says(post, "After the break")
        voters = Set()
        if says(post, "===== LESSON") { seated.extend(rabble.audience) }
        if is_break { playing = rabble.audience.filter(name => seated.has(name)) }
      }
      :arrive(name) if is_break and seated.has(name) => playing.push(name)
      :leave(name) => {
        playing.retain(other => other != name)
        _ = voters.swap_remove(name)
      }
      :move(name, :stop) if is_break => if not playing.has(name) {
        expect post.letters == [Letter { to: name, text: "You're only listening for now.\n" }]
      } else if not voters.add(name) {
        expect post.letters == [Letter { to: name, text: "You've already voted.\n" }]
      } else {
        noun = if playing.size == 1 { "player" } else { "players" }
        news = "{name} votes to stop ({voters.size} of {playing.size} {noun}).\n"
        expect rabble.audience.all(reader => post.text_for(reader).starts_with(news))
        expect post.alarm is not :set(_)
      }
      :move(_, _) | :arrive(_) => expect not says(post, "votes to stop")
    }

    is_carried = voters.size > playing.size / 2
    expect (post.alarm is :cancel) == is_carried
    expect rabble.game.is_over() == (is_carried or says(post, "SCHOOL'S OUT"))
    for reader in rabble.audience {
      expect post.text_for(reader).ends_with("School closes early, with no winner.\n") == is_carried
    }
  }
}

test "a vote isn't ready, and a departure that carries it ends the game and not the break" {
  people = five[..2]
  var post = Post {}
  var game = Game.start(edit post, people, random.new(1))
  while not game.is_in_break() { game.ring(edit post, people) }
  game.play(edit post, people, "Sub", :stop)
  var trial = copy game
  trial.play(edit post, people, "Ann", :ready)
  expect post.text_for("Ann").ends_with("Still reading: Sub.\n")

  game.play(edit post, people, "Sub", :ready)
  game.leave(edit post, ["Sub"], "Ann")
  expect game.is_over() and post.alarm is :cancel
}

// Ann is exposed in both turns. The second has two whooshes, which are either Ann landing and
// leaving again, or Bo and Cy going out.
test "the substitute's points for catching don't show whose whooshes they heard" {
  is_new_flight = each(true, false)
  flights: List<List<(Text, Length)>> = if is_new_flight {
    [[("Ann", 1)], [("Ann", 1)]]
  } else {
    [[("Ann", 2)], [("Bo", 2), ("Cy", 2)]]
  }

  var post = Post {}
  var game = Game.start(edit post, five, random.new(1))
  for departures in flights {
    for (name, length) in departures { game.play(edit post, five, name, :fly(length)) }
    game.ring(edit post, five)
    game.play(edit post, five, "Sub", :call(:named("Ann")))
    game.ring(edit post, five)
  }

  expect post.text_for("Sub").contains("Whoosh, whoosh. (2)")
  caught = if is_new_flight { 4 } else { 2 }
  expect scoreboard_in(game.score_for("Di"))[0] == row_for("Sub", [0, 0, caught], caught)
  expect game.score_for(each("Sub", "Late")) == """
         flying  answering  catching  total so far
    Sub       0          0         2             2
    Ann       0          0         0             0
    Bo        0          0         0             0
    Cy        0          0         0             0
    Di        0          0         0             0

    Until the bell, you aren't shown flying, answering, or a second catch of one pupil.
    """
}

// What anyone in the room could keep track of, from the lines that all of them read.
type ScoreModel {
  totals: Map<Text, Int> = Map(),  // at the last bell
  bell: Text? = none,              // all that was sent at the bell, while its break lasts
  turns: Int = 0,                  // how many are finished
  this_turn: Text = "",
  found_out: Set<Text> = Set(),  // in the finished turns
}

fn ScoreModel.follow(edit self, text: Str, names: [Text]) {
  if text.contains("===== LESSON") { self = ScoreModel { totals: @totals } }
  @this_turn.add(text)
  if ["is marked present", "EXPOSED", "seated after all"].any(end => text.contains(end)) {
    turn = replace(edit @this_turn, "")
    seen = (turn.cut_text("Caught outside: ").1 else "").cut('.').0
    @found_out.extend(
      names.filter(name => seen.contains(name) or turn.contains("{name} is EXPOSED"))
    )
    @turns += 1
  }

  if text.contains("THE BELL RINGS") {
    @bell = text
    for row in scoreboard_in(text) { @totals[row.name] = row.total }
  }
}

fn ScoreModel.rows_for(self, game: Game, reader: Str) -> List<Row> {
  substitute = game.register.names[game.register.in_charge]
  var rows = List<Row>()
  for seat, name in game.register.names {
    points = if game.players.has(reader) and reader != substitute {
      plain_points(game.lesson, seat, @turns)
    } else {
      [0, 0, if name == substitute { 2 * @found_out.size } else { 0 }]
    }

    rows.push(row_for(name, points, points.sum() + (@totals.get(name) else 0)))
  }

  rows.sorted_by(row => -row.total)
}

test "score shows pupils the finished turns, others what they heard, and all the last bell" (
  seed: u64,
  count: Count,
) {
  var rabble = Rabble.new(seed, count, Timetable { turns: 6 }), model = ScoreModel {}
  while not rabble.game.is_over() {
    rabble.take_step(rabble.choose_step())
    model.follow(rabble.post.text_for(rabble.audience[0]), rabble.game.register.names)
    reader = rabble.audience[rabble.dice.below(rabble.audience.size)]
    reply = rabble.game.score_for(reader)
    if model.bell is some(bell) {
      expect bell.contains("h said \"here\")\n\n{reply}\n")
        and scoreboard_in(reply) == scoreboard_in(bell)
    } else {
      expect scoreboard_in(reply) == model.rows_for(rabble.game, reader)
      is_pupil =
        rabble.game.players.has(reader) and not rabble.game.blackboard().is_teaching(reader)
      expect reply.contains("Until the bell") == (model.turns > 0 and not is_pupil)
    }
  }
}
