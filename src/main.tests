// A scene runs the real main on a simulated network and clock. This file has the helpers that all
// scenes share, and those about starting and stopping the server. The rest are in src/scenes.
import server/scenarios {
  checkpoint, close, run_command, send_sigterm, write_bytes, write_bytes_until,
}
import ./helpers { scoreboard_in }
import ./scoreboard { Row }

pub const five: List<Text> = ["sub", "ann", "bo", "cy", "di"]

pub const pardon = "Pardon? For the commands, type: help\n"
pub const start_prompt = "> When everyone is here, type: start\n"
pub const only_listening = "You're only listening for now.\n"
pub const paused = "The class is paused.\n"
pub const ready_prompt = "> When you've read enough, type: ready\n"
pub const closing = "School closes early, with no winner.\n> To play again, type: start\n"

pub fn with_server(scenario: fn()) {
  scenarios.run(main, settings: ["--listen", "127.0.0.1:8090"], scenario)
}

// Sends text on the named connection, which stays open, and returns what arrives at once.
pub fn send(connection: Str, text: Str) -> Text {
  write_bytes(connection, text, 100ms).bytes().utf8_lossy()
}

pub fn receive(connection: Str) -> Text { send(connection, "") }

// Returns all that arrives until `marker` has.
pub fn receive_until(connection: Str, marker: Str) -> Text {
  reply = write_bytes_until(connection, "", 1m, so_far => so_far.bytes().contains(marker))
  text = reply.bytes().utf8_lossy()
  expect text.contains(marker)
  text
}

// Sends text, expects the server to close the connection within `time`, and returns what it sent.
pub fn last_words(connection: Str, text: Str, time: Duration) -> Text {
  reply = write_bytes(connection, text, time)
  expect reply.is_closed()
  reply.bytes().utf8_lossy()
}

// Reads and drops whatever these connections have been sent.
pub fn catch_up(connections: [Text]) {
  for connection in connections { _ = receive(connection) }
}

// Expects that each of these connections has been sent just `text` since it last read.
pub fn expect_all_read(connections: [Text], text: Str) {
  for connection in connections { expect receive(connection) == text }
}

// Types a line, and expects that all of `connections`, including the typist, read just `text`.
pub fn expect_announced(typist: Str, line: Str, connections: [Text], text: Str) {
  expect send(typist, "{line}\n") == text
  expect_all_read(connections.filter(connection => connection != typist), text)
}

// Expects that `marker` arrives this long after `since`, and returns all that does. A reply is
// returned 100 ms after it arrives, so `since` should be taken just after one.
pub fn expect_after(connection: Str, since: Int, time: Duration, marker: Str) -> Text {
  reply = write_bytes_until(connection, "", time + 1s, so_far => so_far.bytes().contains(marker))
  expect reply.bytes().contains(marker) and (checkpoint().at - since - time.ms()).abs() <= 100
  reply.bytes().utf8_lossy()
}

// Types a line at the name prompt, and returns the reply.
pub fn greeting(connection: Str, line: Str) -> Text {
  _ = receive(connection)
  send(connection, "{line}\n")
}

// Each of `people` joins the room on a connection of that name, and reads all that they're sent.
pub fn gather(people: [Text], room: Str = "1a") {
  for name in people { _ = greeting(name, "{name} {room}") }
  catch_up(people)
}

// The connection's name can then be used for a new one.
pub fn quit(connection: Str) {
  _ = last_words(connection, "quit\n", 1s)
  close(connection)
}

// Starts a game in which Sub is in charge, and no seat is the computer's.
pub fn start_class() {
  gather(five)
  _ = send("sub", "start\n")
}

// Waits for the substitute's prompt, and has them call a name, to which `voices` answer.
pub fn take_the_roll(substitute: Str, called: Str, voices: [Text]) {
  _ = receive_until(substitute, "call NAME")
  _ = send(substitute, "call {called}\n")
  for voice in voices { _ = send(voice, "here\n") }
}

// Plays on until the substitute is asked to call in `turn`. Returns all that they and `others`
// were sent.
pub fn play_until_call(substitute: Str, turn: Int, others: [Text] = []) -> Text {
  var text = receive_until(substitute, "--- Turn {turn} ")
  text.add(receive_until(substitute, "call NAME"))
  for connection in others { text.add(receive(connection)) }
  text
}

// Lets the rest of a lesson go by, and returns what a player reads at the bell.
pub fn play_until_bell(connection: Str, last_turn: Int, next_turn: Int = 2) -> Text {
  for turn in next_turn..=last_turn { _ = receive_until(connection, "--- Turn {turn} ") }
  bell = receive_until(connection, "type: ready")
  expect bell.contains("After the break")
  bell
}

// Puts a scoreboard on one line, as in "Cy 0 2 0 2, Sub 0 0 0 0".
pub fn in_brief(rows: [Row]) -> Text {
  rows.map(row => "{row.name} {row.flying} {row.answering} {row.catching} {row.total}").join(", ")
}

pub fn score_of(connection: Str) -> Text { in_brief(scoreboard_in(send(connection, "score\n"))) }

test "a beat that's out of range is refused" with scenarios {
  beat = each("0s", "61s")
  scenarios.run(main, autostart: false, () => {
    outcome = run_command("--listen 127.0.0.1:8090 --beat {beat}")
    expect outcome.exit_code == 2 and outcome.stdout == ""
    expect outcome.stderr.contains("has to be from 1ms to 1m")
  })
}

test "a shutdown says goodbye, and doesn't wait for an idle player" with scenarios {
  with_server(() => {
    _ = send("ann", "ann\n")
    since = checkpoint()
    send_sigterm()
    expect since.exit_codes() == [0]
    expect checkpoint().at - since.at < 1000
    expect receive("ann") == "The school is closing. Goodbye.\n"
  })
}

test "a shutdown says goodbye to a player who is partway through a line" with scenarios {
  with_server(() => {
    gather(["di"], "porch")
    _ = send("di", "x".repeat(each(2, 300)))
    send_sigterm()
    expect receive("di") == "The school is closing. Goodbye.\n"
  })
}
