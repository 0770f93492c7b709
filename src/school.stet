// The state that all connections share: the rooms, and what each player has yet to be sent. A
// change runs on a draft, so a panic in one room's rules leaves the others playing.
import shared_state { SharedState, Table, Tx, Visitor }
import tasks
import ./command { Address, Command }
import ./post { Post }
import ./room { JoinRefusal, Room }

const max_outbox_size = 256 << 10  // A player who falls further behind than this is disconnected.
const letter_posted = tasks.Notify.new()

pub shared port Shared = SharedState<School>

// If `is_last` is set, the connection ends once `text` has been sent.
pub data Outbox { text: Text = "", is_last: Bool = false }

pub type School { rooms: Table<Text, Room> = Table(), outboxes: Table<Address, Outbox> = Table() }

fn School.visit_tables(edit self, edit visitor: Visitor) {
  @rooms.visit(edit visitor)
  @outboxes.visit(edit visitor)
}

pub fn new() -> SharedState<School> { shared_state.new(School {}, School.visit_tables) }

// Wakes a player's connection when there's something in their outbox.
pub fn doorbell(address: Address) -> tasks.Notify {
  letter_posted.derive_from_text("{address.name} {address.room}")
}

pub fn School.join(edit self, edit tx: Tx, address: Address) fails JoinRefusal {
  var post = Post {}
  @rooms.get_or_insert(address.room, Room.new()).join(edit post, address.name)
  @outboxes.put(address, Outbox {})
  @deliver(edit tx, address.room, post)
}

pub fn School.leave(edit self, edit tx: Tx, address: Address) {
  var post = Post {}
  edit room = @rooms.at_to_edit(address.room)
  room.leave(edit post, address.name)
  if room.members.is_empty() { @rooms.remove(address.room) }
  @outboxes.remove(address)
  @deliver(edit tx, address.room, post)
}

pub fn School.obey(edit self, edit tx: Tx, address: Address, command: Command) {
  var post = Post {}
  @rooms.at_to_edit(address.room).obey(edit post, address.name, command)
  @deliver(edit tx, address.room, post)
}

pub fn School.has_letters(self, address: Address) -> Bool { @outboxes.at(address).text != "" }

pub fn School.take_outbox(edit self, address: Address) -> Outbox {
  replace(edit @outboxes.at_to_edit(address), Outbox {})
}

fn School.deliver(edit self, edit tx: Tx, room_name: Str, post: Post) {
  for letter in post.letters {
    address = Address { name: letter.to, room: room_name }
    @outboxes.at_to_edit(address).add(letter.text)
    tx.wake_all(doorbell(address))
  }
}

fn Outbox.add(edit self, text: Str) {
  if @is_last { return }
  @is_last = @text.size + text.size > max_outbox_size
  @text.add(if @is_last { "You have fallen too far behind. Goodbye.\n" } else { text })
}

test "an outbox that isn't emptied stops growing" {
  var outbox = Outbox {}
  for _ in 0..300 { outbox.add("x".repeat(1024)) }
  expect outbox.is_last
  expect outbox.text == "x".repeat(256 << 10) + "You have fallen too far behind. Goodbye.\n"
}
