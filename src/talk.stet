// Handles one connection: it passes the player's commands to the school, and sends their outbox.
import net
import shared_state
import tasks
import server/listener
import ./command { Address }
import ./help
import ./names
import ./notices
import ./receipts { Receipts }
import ./school { Shared }

const max_line_size = 256

pub const options: listener.Options = listener.Options {
  shutdown_timeout: 4s,
  read_timeout: 60s,
  memory_per_connection: 320 << 10,  // mostly for a full outbox
  limits: tasks.Limits { cpu: :per_slice(10s), memory: 16 << 20 },
}

// However the connection ends, its Member is dropped, and the player leaves their room.
unique type Member { address: Address } cleanup leave(address)

fn leave(address: Address) {
  shared_state.change(Shared, (state, tx) => state.leave(edit tx, address))
}

// Each connection has its own, which its two tasks share.
shared port PeerReceipts = Receipts { note_flushed, note_waiting, is_peer_alive }

pub fn handle_connection(edit connection: listener.Connection) {
  socket = connection.socket
  with PeerReceipts = Receipts.new(Clock.monotonic()) {
    tasks.cancel_when(() => converse(edit connection), () => wait_until_dead(socket))
  }
}

// This has a task of its own, since the conversation may be stuck in a write.
fn wait_until_dead(socket: net.ConnId) {
  while tasks.sleep(1s) is :woke {
    now = Clock.monotonic()
    PeerReceipts.note_waiting(Net.unacked_bytes(socket), now)
    if not PeerReceipts.is_peer_alive(now) { return Net.reset_on_close(socket) }
  }
}

fn converse(edit connection: listener.Connection) {
  say(edit connection, "{notices.title}\n{notices.name_prompt}")
  member = enroll(edit connection) else return say(edit connection, notices.farewell)

  // A player may only listen, or take any time over a line, even when the server is full.
  connection.idle_timeout = forever
  connection.read_timeout = forever
  connection.evict_when_full = :never
  loop {
    match next_input(edit connection, member.address) {
      :dismissed => return
      :too_long => say(edit connection, notices.too_long)
      :line(line) if line.is_blank() => {}
      :line(line) => match command.parse(line) {
        none => say(edit connection, notices.pardon)
        some(:quit) => return say(edit connection, notices.farewell)
        some(typed) =>
          shared_state.change(Shared, (state, tx) => state.obey(edit tx, member.address, typed))
      }
    }
  }
}

// Asks for a name until the player gives one that their room accepts. Returns none if they quit.
fn enroll(edit connection: listener.Connection) -> Member? {
  loop {
    connection.mark_idle()
    line = decode(connection.read_line(max_line_size))
    if command.parse(line) is some(typed) {
      if typed is :quit { return none }
      answer: Str = if typed is :help { help.text } else { notices.not_in_a_room }
      say(edit connection, "{answer}\n{notices.name_prompt}")
      continue
    }

    address = command.parse_address(line) else {
      say(edit connection, notices.not_a_name)
      continue
    }

    shared_state.change(Shared, (state, tx) => state.join(edit tx, address)) catch refusal {
      say(edit connection, match refusal {
        :name_taken => notices.name_taken
        :room_full => notices.room_full
      })

      continue
    }

    return Member { address }
  }
}

type Input =
  | line(Text)
  | too_long
  | dismissed  // The player has been sent their last letter, so there's no more to read.

// Waits for the end of the player's next line, and sends them their letters meanwhile.
fn next_input(edit connection: listener.Connection, address: Address) -> Input {
  var is_too_long = false
  loop {
    outbox = shared_state.change(Shared, (state, _) => state.take_outbox(address))
    connection.send(names.with_direction_marks(take outbox.text))
    if outbox.is_last { return :dismissed }

    arrived = read_line_unless_letters(edit connection, address) catch :too_long {
      // `skip_line` would send nothing from the outbox until the line ended.
      connection.skip(connection.buffered().find_or_end('\n'))
      is_too_long = true
      continue
    }

    if arrived is some(line) {
      return if is_too_long { :too_long } else { :line(decode(line)) }
    }
  }
}

// Returns none if there are letters to send before a whole line has arrived.
fn read_line_unless_letters(edit connection: listener.Connection, address: Address) -> List<u8>? {
  flush_before_waiting(edit connection)
  connection.mark_idle()
  connection.read_line_or(
    max_line_size,
    school.doorbell(address),
    () => shared_state.read(Shared, state => state.has_letters(address)),
  )
}

// A read that has to wait would flush too, but without saying when it had finished.
fn flush_before_waiting(edit connection: listener.Connection) {
  if connection.buffered().has('\n') { return }

  connection.flush()
  PeerReceipts.note_flushed(Net.bytes_written(connection.socket))
}

fn decode(line: [u8]) -> Text { names.without_direction_marks(line.utf8_lossy()) }

fn say(edit connection: listener.Connection, line: Str) { connection.send("{line}\n") }

// The listener calls this whenever a connection ends, unless handle_connection returned normally.
pub fn send_goodbye(socket: net.Conn, reason: listener.EndReason) {
  line: Str = match reason {
    :full => notices.school_full
    :draining => notices.school_closing
    :idle => notices.too_slow_goodbye
    :too_long => notices.too_long_goodbye
    :stopped(_) | :closed | :aborted => return
  }

  _ = Net.write(socket, "{line}\n")
}
