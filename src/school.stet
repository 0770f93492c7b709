// The state that all connections share: the rooms, and what each player has yet to be sent. A
// change runs on a draft, so a panic in one room's rules leaves the others playing.
import shared_state { PriorityQueue, SharedState, Table, Tx, Visitor }
import tasks
import ./command { Address, Command }
import ./notices
import ./post { Post }
import ./room { JoinRefusal, Room }

const max_outbox_size = 256 << 10  // A player who falls further behind than this is disconnected.
const letter_posted = tasks.Notify.new()
const alarm_set = tasks.Notify.new()

pub shared port Shared = SharedState<School>

// If `is_last` is set, the connection ends once `text` has been sent.
pub data Outbox { text: Text = "", is_last: Bool = false }

// When a room's phase ends, and the room's name.
type Alarm = (MonotonicTime, Text)

pub type School {
  beat: Duration,
  rooms: Table<Text, Room> = Table(),
  outboxes: Table<Address, Outbox> = Table(),
  deadlines: Table<Text, MonotonicTime> = Table(),
  // One that's no longer in `deadlines` is ignored.
  alarms: PriorityQueue<Alarm> = PriorityQueue(),
}

fn School.visit_tables(edit self, edit visitor: Visitor) {
  @rooms.visit(edit visitor)
  @outboxes.visit(edit visitor)
  @deadlines.visit(edit visitor)
  @alarms.visit(edit visitor)
}

pub fn new(beat: Duration) -> SharedState<School> {
  shared_state.new(School { beat }, School.visit_tables)
}

// Wakes a player's connection when there's something in their outbox.
pub fn doorbell(address: Address) -> tasks.Notify {
  letter_posted.derive_from_text("{address.name} {address.room}")
}

pub fn School.join(edit self, edit tx: Tx, address: Address) fails JoinRefusal {
  var post = Post {}
  @rooms.get_or_insert(address.room, Room.new(address.room)).join(edit post, address.name)
  @outboxes.put(address, Outbox {})
  @deliver(edit tx, address.room, post)
}

pub fn School.leave(edit self, edit tx: Tx, address: Address) {
  var post = Post {}
  edit room = @rooms.at_to_edit(address.room)
  room.leave(edit post, address.name)
  is_empty = room.members.is_empty()
  @outboxes.remove(address)
  @deliver(edit tx, address.room, post)

  // This comes last, since leaving in a pause sets an alarm, which mustn't outlive the room.
  if is_empty {
    @rooms.remove(address.room)
    @deadlines.remove(address.room)
  }
}

pub fn School.obey(edit self, edit tx: Tx, address: Address, command: Command) {
  var post = Post {}
  @rooms.at_to_edit(address.room).obey(edit post, address.name, command, Clock.monotonic())
  @deliver(edit tx, address.room, post)
}

pub fn School.has_letters(self, address: Address) -> Bool { @outboxes.at(address).text != "" }

pub fn School.take_outbox(edit self, address: Address) -> Outbox {
  replace(edit @outboxes.at_to_edit(address), Outbox {})
}

fn School.deliver(edit self, edit tx: Tx, room_name: Str, post: Post) {
  for letter in post.letters {
    address = Address { name: letter.to, room: room_name }
    @outboxes.at_to_edit(address).add(letter.text)
    tx.wake_all(doorbell(address))
  }

  match post.alarm {
    :keep => {}
    :set(beats) => {
      deadline = Clock.monotonic() + @beat * beats
      @deadlines.put(room_name, deadline)
      @alarms.push((deadline, room_name))
      tx.wake_all(alarm_set)
    }
    :cancel => @deadlines.remove(room_name)
  }
}

// Ends each room's phases on time, until the server stops.
pub fn keep_time() {
  while not tasks.is_canceled() {
    next = next_deadline()
    time_left = if next is some(deadline) { deadline - Clock.monotonic() } else { forever }
    if time_left > 0s {
      _ = alarm_set.wait_until(time_left, () => next_deadline() != next)
      continue
    }

    alarm =
      shared_state.change(Shared, (school, _) => school.alarms.pop()) else panic("an alarm is due")
    tasks.isolated(
      () => shared_state.change(Shared, (school, tx) => school.ring(edit tx, alarm))
    ) catch why {
      Log.line("a game failed: {why}")
      shared_state.change(Shared, (school, tx) => school.abandon_game(edit tx, alarm.1))
    }
  }
}

fn next_deadline() -> MonotonicTime? {
  shared_state.read(Shared, school => school.alarms.first().map(alarm => alarm.0))
}

fn School.ring(edit self, edit tx: Tx, alarm: Alarm) {
  (deadline, room_name) = alarm
  if @deadlines.get(room_name) != deadline { return }

  var post = Post {}
  @deadlines.remove(room_name)
  @rooms.at_to_edit(room_name).ring(edit post)
  @deliver(edit tx, room_name, post)
}

// A panic here would end the server, so it allows for a missing outbox, which may be what failed.
fn School.abandon_game(edit self, edit tx: Tx, room_name: Str) {
  var post = Post {}
  edit room = @rooms.get_to_edit(room_name) else return
  room.abandon_game(edit post)
  post.letters.retain(letter => @outboxes.has(Address { name: letter.to, room: room_name }))
  @deadlines.remove(room_name)
  @deliver(edit tx, room_name, post)
}

fn Outbox.add(edit self, text: Str) {
  if @is_last { return }
  @is_last = @text.size + text.size > max_outbox_size
  @text.add(if @is_last { "{notices.too_far_behind}\n" } else { text })
}

test "an outbox that isn't emptied stops growing" {
  var outbox = Outbox {}
  for _ in 0..300 { outbox.add("x".repeat(1024)) }
  expect outbox.is_last
  expect outbox.text == "x".repeat(256 << 10) + "You have fallen too far behind. Goodbye.\n"
}
