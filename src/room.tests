import tasks
import ./helpers { says }
import ./names
import ./timetable { Pace }

const visitors: List<Text> = ["Sub", "Ann", "Bo", "Cy", "Di", "Hint", "Tip"]

fn any_visitor(edit dice: random.Rng) -> Text { visitors[dice.below(visitors.size)] }

type Step = arrive(Text) | leave(Text) | obey(Text, Command) | ring | abandon

fn Step.actor(self) -> Text? {
  match self {
    :arrive(name) | :leave(name) | :obey(name, _) => name
    :ring | :abandon => none
  }
}

fn Room.choose_step(self, edit dice: random.Rng) -> Step {
  if @game is not none and dice.chance(0.4) {
    return if dice.chance(0.003) { :abandon } else { :ring }
  }

  name = any_visitor(edit dice)
  if not @members.has(name) {
    return if dice.chance(0.3) { :arrive(name) } else { :obey(@members[0], :who) }
  }

  if @members.size > 1 and dice.chance(0.15) { return :leave(name) }
  command: Command = match dice.below(15) {
    0 => :start
    1 => :who
    2 => :help
    3 => :move(:fly(dice.between(1, 3)))
    4 => :move(:here)
    5 => :move(:call(:named(any_visitor(edit dice))))
    6 => :move(:call(:numbered(dice.below(10))))
    7 => :move(:turn)
    8 => :set(:turns(dice.between(6, 20)))
    9 => :set(:pace(Pace.all[dice.below(3)]))
    10 => :move(:pause)
    11 => :move(:resume)
    12 => :move(:stop)
    13 => :score
    else => :move(:ready)
  }

  // This keeps within the limit on `set`. src/school.tests has faster ones.
  if command is :set(_) { _ = tasks.sleep(1s) }
  :obey(name, command)
}

fn Room.take_step(edit self, step: Step) -> Post {
  var post = Post {}
  match step {
    :arrive(name) => @join(edit post, name)
    :leave(name) => @leave(edit post, name)
    :obey(name, command) => @obey(edit post, name, command, Clock.monotonic())
    :ring => @ring(edit post)
    :abandon => @abandon_game(edit post)
  }

  post
}

fn room_with(name: Str) -> Room {
  var room = Room.new("Attic")
  _ = room.take_step(:arrive(name))
  room
}

fn Room.read_line(edit self, name: Str, line: Str) -> Post {
  @take_step(:obey(name, command.parse(line) else panic("{line} isn't a command")))
}

// Unlike `choose_step`, this may ask for a name that's taken, empty the room, send any command at
// any rate, or let the class go on for a long time with nobody typing.
fn choose_wild_steps(edit dice: random.Rng, command: Command) -> List<Step> {
  name = any_visitor(edit dice)
  match dice.below(5) {
    0 => [:arrive(name)]
    1 => [:leave(name)]
    2 => [:obey(name, command)]
    3 => [:obey(name, :move(:call(:named(any_visitor(edit dice)))))]
    else => List.filled(dice.between(1, 40), Step.ring)
  }
}

// The school relies on both: it has an outbox only for a member, and rings only when it's asked to.
test "whatever people do, letters go only to members, and a game always has an alarm" (
  seed: u64,
  commands: List<Command>,
) {
  var room = room_with("Sub"), dice = random.new(seed)
  var has_alarm = room.take_step(:obey("Sub", :start)).alarm is :set(_)
  for command in commands {
    for step in choose_wild_steps(edit dice, command) {
      match step {
        :arrive(_) | :abandon => {}
        :leave(name) | :obey(name, _) => if not room.members.has(name) { continue }
        :ring => if not replace(edit has_alarm, false) { continue }
      }

      post = room.take_step(step) catch :name_taken { Post {} }
      if post.alarm is not :keep { has_alarm = post.alarm is :set(_) }
      expect post.letters.all(letter => room.members.has(letter.to))
      expect (room.game is not none) == has_alarm
      if room.members.is_empty() { return }
    }
  }
}

// If every game went the same way, a substitute would soon know where each computer pupil was.
test "the computer plays differently in each game" {
  games = List.filled_by(2, _ => {
    var room = Room.new("Attic"), post = Post {}
    room.join(edit post, "Ann")
    room.obey(edit post, "Ann", :start, Clock.monotonic())
    while room.game is not none { room.ring(edit post) }
    post.letters
  })

  expect games[0] != games[1]
}

// Reads "(#2 Ann, #3 Bo)" in the substitute's prompt, as what to type and whom that should call.
fn choices_in(prompt: Str) -> List<(Text, Text)> {
  list = prompt.cut('(').1 else panic("the prompt lists nobody")
  list.cut(')').0.split_text(", ").map(choice => {
    (typed, pupil) = choice.cut(' ')
    (Text(typed), Text(pupil else typed))
  })
}

// Names that can't be typed, that look alike, or that could be taken for another pupil's number.
fn awkward_names(seed: u64) -> List<Text> {
  var pool: List<Text> = ["Zoë", "Ann", "\u{410}nn", "\u{391}nn", "अनिल", "น้ำ", "𠀀", "٣", "03"]
  for number in 0..=max_class_size { pool.push("{number}") }
  var rng = random.new(seed)
  rng.shuffle(edit pool)
  pool
}

test "the prompt has a way to call each pupil in ASCII, which is the same for the whole game" (
  seed: u64,
) {
  people = awkward_names(seed)[..each(2, 6, max_class_size)]
  var room = Room.new("Attic"), post = Post {}, ways = Map<Text, Text>()
  for name in people[1..] { room.join(edit post, name) }
  room.obey(edit post, people[1], :start, Clock.monotonic())
  room.join(edit post, people[0])  // This one has a seat from the second lesson on.

  // Each person's first prompt is tried. The computer's lessons have none.
  var taught = Set<Text>()
  while room.game is not none {
    post = Post {}
    room.ring(edit post)
    prompt = post.letters.first_where(letter => letter.text.starts_with("> Type")) else continue
    if not taught.add(prompt.to) { continue }

    choices = choices_in(prompt.text)
    class = if taught.size == 1 { people[1..] } else { people }
    expect class.all(name => name == prompt.to or choices.any(choice => choice.1 == name))
    for (typed, pupil) in choices {
      expect typed.is_ascii() and ways.get_or_insert(pupil, typed) == typed
      var trial = copy room
      expect trial.read_line(prompt.to, "call {typed}").letters[0].text
        == "The substitute calls: \"{pupil}?\"\n"
    }
  }

  expect taught == Set.of(people)
}

// Who is inside and who is at the door, worked out from the steps and from what the players read.
type CompanyModel { inside: List<Text>, outside: List<Text> = [], is_lesson: Bool = false }

// Returns the lines about comings, goings and company that the step should send, and to whom.
fn CompanyModel.follow(edit self, step: Step, post: Post) -> List<(Text, Text)> {
  if says(post, "===== LESSON") { @is_lesson = true }
  match step {
    :arrive(name) => {
      told = if @is_lesson { [] } else { copy @inside }
      if @is_lesson { @outside.push(name) } else { @inside.push(name) }
      told.map(reader => (reader, "{name} has arrived."))
        + [(name, "Hello, {name}. {@company(name)}")]
    }
    :leave(name) => {
      was_inside = @inside.has(name)
      @inside.retain(other => other != name)
      @outside.retain(other => other != name)
      if was_inside {
        (@inside + @outside).map(reader => (reader, "{name} has gone home."))
      } else {
        []
      }
    }
    :obey(name, :who) => [(name, @company(name))]
    :obey(_, _) => []
    :ring | :abandon => {
      if step is :ring and not says(post, "THE BELL RINGS") { return [] }
      newcomers = replace(edit @outside, [])
      @inside += newcomers
      @is_lesson = false
      newcomers.flat_map(name => {
        @inside.filter(reader => reader != name).map(reader => (reader, "{name} has arrived."))
      })
    }
  }
}

fn CompanyModel.company(self, reader: Str) -> Text {
  "In the room: {names.listed(@inside + @outside.filter(name => name == reader))}."
}

fn lines_about_company(post: Post) -> List<(Text, Text)> {
  post.letters.map(letter => (letter.to, Text(letter.text.cut('\n').0))).filter(((_, line)) => {
    ["has arrived", "has gone home", "In the room"].any(words => line.contains(words))
  })
}

test "everyone is told of each coming and going at the right time, and of nobody at the door" (
  seed: u64,
) {
  var room = room_with("Sub"), model = CompanyModel { inside: ["Sub"] }, dice = random.new(seed)
  for _ in 0..1000 {
    step = room.choose_step(edit dice)
    is_at_door = step.actor() is some(name) and model.is_lesson and not model.inside.has(name)
    post = room.take_step(step)
    expect lines_about_company(post) == model.follow(step, post)
    if is_at_door { expect post.letters.all(letter => letter.to == step.actor()) }
  }
}

// `undisturbed` is the same lesson, except that nobody comes to its door.
test "until the bell, a lesson's words and times are the same whoever comes to the door" (
  seed: u64,
) {
  var room = room_with("Sub"), dice = random.new(seed)
  for _ in 0..8 {
    while not says(room.take_step(room.choose_step(edit dice)), "===== LESSON") {}

    var undisturbed = copy room
    loop {
      step = room.choose_step(edit dice)
      post = room.take_step(step)
      if step is :abandon or says(post, "THE BELL RINGS") { break }

      is_at_door = step.actor() is some(name) and not undisturbed.members.has(name)
      expected = if is_at_door { Post {} } else { undisturbed.take_step(step) }
      expect post.letters.filter(letter => undisturbed.members.has(letter.to)) == expected.letters
      expect post.alarm == expected.alarm
    }
  }
}

test "each lesson has the turns and pace that were last set before its game" (seed: u64) {
  var room = room_with("Sub"), dice = random.new(seed), turns = 10, window = 7
  for _ in 0..1000 {
    step = room.choose_step(edit dice)
    is_game_on = room.game is not none
    post = room.take_step(step)
    if step is :obey(name, :set(setting)) {
      if is_game_on {
        expect post.letters.map(letter => (letter.to, letter.text))
          == [(name, "The game has already started.\n")]
        continue
      }

      expect post.letters.map(letter => letter.to) == room.members
      match setting {
        :turns(count) => turns = count
        :pace(:slow) => window = 14
        :pace(:normal) => window = 7
        :pace(:fast) => window = 4
      }
    }

    if says(post, "--- Turn") {
      expect says(post, " of {turns}. ") and post.alarm == :set(window)
    }

    if says(post, "THE BELL RINGS") {
      expect says(post, "{turns}. Called") and not says(post, "{turns + 1}. Called")
    }
  }
}

// `incurious` is the same game, except that nobody asks for the score between its steps.
test "a game's words and times are the same whoever asks for the score" (seed: u64) {
  var room = room_with("Sub"), dice = random.new(seed)
  while room.game is none { _ = room.take_step(room.choose_step(edit dice)) }

  var incurious = copy room
  while room.game is not none {
    asker = copy room.members[dice.below(room.members.size)]
    reply = room.read_line(asker, "score")
    expect reply.letters.map(letter => letter.to) == [asker] and says(reply, "total so far")
    expect reply.alarm is :keep

    step = room.choose_step(edit dice)
    expect room.take_step(step) == incurious.take_step(step)
  }
}

// Most steps of a break are votes, comings and goings.
fn Room.choose_break_step(self, edit dice: random.Rng) -> Step {
  if dice.chance(0.1) { return @choose_step(edit dice) }

  name = any_visitor(edit dice)
  if not @members.has(name) { return :arrive(name) }
  if @members.size > 1 and dice.chance(0.3) { return :leave(name) }
  :obey(name, :move(if dice.chance(0.25) { :stop } else { :ready }))
}

// Who has a seat and what they've said in this break, worked out without asking the game.
type BreakModel {
  register: Set<Text> = Set(),
  is_on: Bool = false,
  was_cut_short: Bool = false,
  voters: Set<Text> = Set(),
  ready: Set<Text> = Set(),
}

fn BreakModel.seated(self, members: [Text]) -> List<Text> {
  members.filter(name => @register.has(name))
}

fn prompted_to_read(post: Post) -> List<Text> {
  post.letters
    .filter(letter => letter.text == "> When you've read enough, type: ready\n")
    .map(letter => letter.to)
}

// Checks what a person's step in a break sent. `members` are those who are in the room after it.
fn BreakModel.check(edit self, step: Step, post: Post, members: [Text]) {
  seated = @seated(members)
  match step {
    :arrive(name) => {
      expect prompted_to_read(post) == seated.filter(other => other == name)
      expect says(post, "A game is under way") == not seated.has(name)
    }
    :leave(name) => {
      _ = @voters.swap_remove(name)
      _ = @ready.swap_remove(name)
    }
    :obey(name, :move(_)) if not seated.has(name) => expect says(post, "You're only listening")
    :obey(name, :move(:stop)) => if @voters.add(name) {
      expect says(post, "{name} votes to stop ({@voters.size} of {seated.size} player")
    }
    :obey(name, :move(:ready)) => {
      _ = @ready.add(name)
      readers = seated.filter(other => not @ready.has(other))
      expect readers.is_empty() or says(post, "Still reading: {names.listed(readers)}.")
    }
    else => expect not says(post, "You're only listening")
  }

  is_carried = 2 * @voters.size > seated.size
  expect says(post, "School closes early") == is_carried
  @is_on = not is_carried

  // An alarm replaces the one before it, so a second would put off the end of the break.
  is_read = @is_on and not seated.is_empty() and @ready.size == seated.size
  expect post.alarm
    == if is_carried { :cancel } else if is_read and not @was_cut_short { :set(0) } else { :keep }
  if is_read { @was_cut_short = true }
}

test "a break counts everyone in the room who has a seat, however they come and go" (seed: u64) {
  var room = room_with("Sub"), model = BreakModel {}, dice = random.new(seed)
  for _ in 0..1000 {
    step = if model.is_on { room.choose_break_step(edit dice) } else { room.choose_step(edit dice) }
    post = room.take_step(step)
    if model.is_on and step.actor() is not none {
      model.check(step, post, room.members)
      continue
    }

    if says(post, "===== LESSON 1 ") { model.register = Set() }
    if says(post, "===== LESSON") { model.register.extend(room.members) }
    model = BreakModel { register: model.register, is_on: says(post, "After the break") }
    expect prompted_to_read(post) == if model.is_on { model.seated(room.members) } else { [] }
  }
}
