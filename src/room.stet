// One classroom, and the people who are connected to it.
import ./command { Command }
import ./names
import ./post { Post }

const max_members = 30

pub type Room { pub readonly members: List<Text> = [] }
pub type JoinRefusal = name_taken | room_full

pub fn Room.new() -> Room { Room {} }

pub fn Room.join(edit self, edit post: Post, name: Str) fails JoinRefusal {
  if @members.has(name) { fail JoinRefusal.name_taken }
  if @members.size >= max_members { fail JoinRefusal.room_full }

  post.tell_all(@members, "{name} has arrived.")
  @members.push(name)
  post.tell(name, "Hello, {name}. {@company()}")
}

pub fn Room.leave(edit self, edit post: Post, name: Str) {
  @members.retain(member => member != name)
  post.tell_all(@members, "{name} has gone home.")
}

pub fn Room.obey(edit self, edit post: Post, name: Str, command: Command) {
  match command {
    :who => post.tell(name, @company())
    :quit => {}  // The connection ends, and that calls `leave`.
  }
}

fn Room.company(self) -> Text { "In the room: {names.listed(@members)}." }
