// Handles one connection: it passes the player's commands to the school, and sends their outbox.
import net
import shared_state
import tasks
import server/listener
import ./command { Address }
import ./names
import ./receipts { Receipts }
import ./room
import ./school { Shared }

const max_line_size = 256

const name_prompt = "What's your name? For a room of your own, add its name too, as in: ann attic\n"
const farewell = "Goodbye. You'll be back.\n"

pub const options: listener.Options = listener.Options {
  shutdown_timeout: 4s,
  read_timeout: 60s,
  memory_per_connection: 320 << 10,  // mostly for a full outbox
  limits: tasks.Limits { cpu: :per_slice(10s), memory: 16 << 20 },
}

// However the connection ends, its Member is dropped, and the player leaves their room.
unique type Member { address: Address } cleanup leave(address)

fn leave(address: Address) {
  shared_state.change(Shared, (state, tx) => state.leave(edit tx, address))
}

// Each connection has its own.
shared port Delivery = Receipts { note_flushed, check }

pub fn handle_connection(edit connection: listener.Connection) {
  socket = connection.socket
  with Delivery = Receipts.new(Clock.monotonic()) {
    tasks.cancel_when(() => converse(edit connection), () => wait_until_dead(socket))
  }
}

// This has a task of its own, since the conversation may be stuck in a write.
fn wait_until_dead(socket: net.ConnId) {
  while tasks.sleep(1s) is :woke {
    is_alive = Delivery.check(Net.unacked_bytes(socket), Clock.monotonic())
    if not is_alive { return Net.reset_on_close(socket) }
  }
}

fn converse(edit connection: listener.Connection) {
  connection.send("ROLL CALL FOR BOOMERANGS\n{name_prompt}")
  member = enroll(edit connection) else return connection.send(farewell)

  // A player may only listen, or take any time over a line, even when the server is full.
  connection.idle_timeout = forever
  connection.read_timeout = forever
  connection.evict_when_full = :never
  var is_too_long = false
  loop {
    outbox = shared_state.change(Shared, (state, _) => state.take_outbox(member.address))
    connection.send(names.with_direction_marks(take outbox.text))
    if outbox.is_last { return }

    line = next_line(edit connection, member.address, edit is_too_long) else continue
    match command.parse(line) {
      none => connection.send("Pardon? For the commands, type: help\n")
      some(:quit) => return connection.send(farewell)
      some(typed) =>
        shared_state.change(Shared, (state, tx) => state.obey(edit tx, member.address, typed))
    }
  }
}

// Asks for a name until the player gives one that their room accepts. Returns none if they quit.
fn enroll(edit connection: listener.Connection) -> Member? {
  loop {
    connection.mark_idle()
    line = names.without_direction_marks(connection.read_line(max_line_size).utf8_lossy())
    if command.parse(line) is some(typed) {
      if typed is :quit { return none }
      answer: Str = if typed is :help { room.rules } else { "You aren't in a room yet." }
      connection.send("{answer}\n{name_prompt}")
      continue
    }

    address = command.parse_address(line) else {
      connection.send(
        "A name is one word of up to {names.max_length} letters or digits. Try again.\n"
      )
      continue
    }

    shared_state.change(Shared, (state, tx) => state.join(edit tx, address)) catch refusal {
      connection.send(match refusal {
        :name_taken => "That name is taken. Try another.\n"
        :room_full => "That room is full. Type your name and another room's.\n"
      })

      continue
    }

    return Member { address }
  }
}

// Returns none for a line that's blank or too long, or if there's something to send first.
// `is_too_long` is true of a line whose start has been dropped, and whose end is yet to be read.
fn next_line(
  edit connection: listener.Connection,
  address: Address,
  edit is_too_long: Bool,
) -> Text? {
  // The read would flush too, but without saying when it had finished.
  if not connection.buffered().has('\n') {
    connection.flush()
    Delivery.note_flushed(Net.bytes_written(connection.socket))
  }

  connection.mark_idle()
  line = connection.read_line_or(
    max_line_size,
    school.doorbell(address),
    () => shared_state.read(Shared, state => state.has_letters(address)),
  ) catch :too_long {
    // `skip_line` would send nothing from the outbox until the line ended.
    connection.skip(connection.buffered().find_or_end('\n'))
    is_too_long = true
    none
  }

  text = names.without_direction_marks((try line).utf8_lossy())
  if replace(edit is_too_long, false) {
    connection.send("That line is too long.\n")
    return none
  }

  if text.is_blank() { none } else { text }
}

// The listener calls this whenever a connection ends, unless handle_connection returned normally.
pub fn send_goodbye(socket: net.Conn, reason: listener.EndReason) {
  match reason {
    :full => _ = Net.write(socket, "The school is full. Try again later.\n")
    :draining => _ = Net.write(socket, "The school is closing. Goodbye.\n")
    :idle => _ = Net.write(socket, "You took too long. Goodbye.\n")
    :too_long => _ = Net.write(socket, "That line is too long. Goodbye.\n")
    :stopped(_) | :closed | :aborted => {}
  }
}
