type Person = Int where 0 <= it <= 5
type Wait = Int where 1 <= it <= 40

type Event =
  | join(Person)
  | leave(Person)
  | command(Person, Command)
  | call(caller: Person, called: Person)
  | wait(alarms: Wait)

// The school relies on both: it has an outbox only for a member, and rings only when it's asked to.
test "whatever people do, letters go only to members, and a game always has an alarm" (
  events: List<Event>,
) {
  var room = Room.new(), post = Post {}
  room.join(edit post, "P0")
  room.obey(edit post, "P0", :start)
  for event in events {
    post.letters.clear()
    match event {
      :join(person) => room.join(edit post, "P{person}") catch :name_taken {}
      :leave(person) => if room.members.has("P{person}") { room.leave(edit post, "P{person}") }
      :command(person, command) => if room.members.has("P{person}") {
        room.obey(edit post, "P{person}", command)
      }
      :call(caller, called) => if room.members.has("P{caller}") {
        room.obey(edit post, "P{caller}", :move(:call(:named("P{called}"))))
      }
      :wait(alarms) => for _ in 0..alarms {
        if post.alarm.take() is not none { room.ring(edit post) }
      }
    }

    expect post.letters.all(letter => room.members.has(letter.to))
    expect (room.game is none) == (post.alarm is none)
    if room.members.is_empty() { return }
  }
}

// If every game went the same way, a substitute would soon know where each computer pupil was.
test "the computer plays differently in each game" {
  games = List.filled_by(2, _ => {
    var room = Room.new(), post = Post {}
    room.join(edit post, "Ann")
    room.obey(edit post, "Ann", :start)
    while room.game is not none { room.ring(edit post) }
    post.letters
  })

  expect games[0] != games[1]
}

fn Room.read_line(edit self, name: Str, line: Str) -> Post {
  var post = Post {}
  @obey(edit post, name, command.parse(line) else panic("{line} isn't a command"))
  post
}

// Reads "(#2 Ann, #3 Bo)" in the substitute's prompt, as what to type and whom that should call.
fn choices_in(prompt: Str) -> List<(Text, Text)> {
  list = prompt.cut('(').1 else panic("the prompt lists nobody")
  list.cut(')').0.split_text(", ").map(choice => {
    (typed, pupil) = choice.cut(' ')
    (Text(typed), Text(pupil else typed))
  })
}

// Names that can't be typed, that look alike, or that could be taken for another pupil's number.
fn awkward_names(seed: u64) -> List<Text> {
  var pool: List<Text> = ["Zoë", "Ann", "\u{410}nn", "\u{391}nn", "अनिल", "น้ำ", "𠀀", "٣", "03"]
  for number in 0..=max_class_size { pool.push("{number}") }
  var rng = random.new(seed)
  rng.shuffle(edit pool)
  pool
}

test "the prompt has a way to call each pupil in ASCII, which is the same for the whole game" (
  seed: u64,
) {
  people = awkward_names(seed)[..each(2, 6, max_class_size)]
  var room = Room.new(), post = Post {}, ways = Map<Text, Text>()
  for name in people[1..] { room.join(edit post, name) }
  room.obey(edit post, people[1], :start)
  room.join(edit post, people[0])  // This one has a seat from the second lesson on.

  // Each person's first prompt is tried. The computer's lessons have none.
  var taught = Set<Text>()
  while room.game is not none {
    post = Post {}
    room.ring(edit post)
    prompt = post.letters.first_where(letter => letter.text.starts_with("> Type")) else continue
    if not taught.add(prompt.to) { continue }

    choices = choices_in(prompt.text)
    class = if taught.size == 1 { people[1..] } else { people }
    expect class.all(name => name == prompt.to or choices.any(choice => choice.1 == name))
    for (typed, pupil) in choices {
      expect typed.is_ascii() and ways.get_or_insert(pupil, typed) == typed
      var trial = copy room
      expect trial.read_line(prompt.to, "call {typed}").letters[0].text
        == "The substitute calls: \"{pupil}?\"\n"
    }
  }

  expect taught == Set.of(people)
}
