type Person = Int where 0 <= it <= 5
type Wait = Int where 1 <= it <= 40

type Event =
  | join(Person)
  | leave(Person)
  | command(Person, Command)
  | call(caller: Person, called: Person)
  | wait(alarms: Wait)

// The school relies on both: it has an outbox only for a member, and rings only when it's asked to.
test "whatever people do, letters go only to members, and a game always has an alarm" (
  events: List<Event>,
) {
  var room = Room.new(), post = Post {}
  room.join(edit post, "P0")
  room.obey(edit post, "P0", :start)
  for event in events {
    post.letters.clear()
    match event {
      :join(person) => room.join(edit post, "P{person}") catch :name_taken {}
      :leave(person) => if room.members.has("P{person}") { room.leave(edit post, "P{person}") }
      :command(person, command) => if room.members.has("P{person}") {
        room.obey(edit post, "P{person}", command)
      }
      :call(caller, called) => if room.members.has("P{caller}") {
        room.obey(edit post, "P{caller}", :move(:call("P{called}")))
      }
      :wait(alarms) => for _ in 0..alarms {
        if post.alarm.take() is not none { room.ring(edit post) }
      }
    }

    expect post.letters.all(letter => room.members.has(letter.to))
    expect (room.game is none) == (post.alarm is none)
    if room.members.is_empty() { return }
  }
}

// If every game went the same way, a substitute would soon know where each computer pupil was.
test "the computer plays differently in each game" {
  games = List.filled_by(2, _ => {
    var room = Room.new(), post = Post {}
    room.join(edit post, "Ann")
    room.obey(edit post, "Ann", :start)
    while room.game is not none { room.ring(edit post) }
    post.letters
  })

  expect games[0] != games[1]
}
