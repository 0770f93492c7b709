// A scene runs the real main on a simulated network and clock. This file has the helpers that all
// scenes share, and those about starting and stopping the server. The rest are in src/scenes.
import tasks
import server/scenarios { checkpoint, close, send_sigterm, wait, write_bytes, write_bytes_until }
import ./helpers { scoreboard_in }
import ./scoreboard { Row }

pub const five: List<Text> = ["sub", "ann", "bo", "cy", "di"]

pub const pardon = "Pardon? For the commands, type: help\n"
pub const start_prompt = "> When everyone is here, type: start\n"
pub const only_listening = "You're only listening for now.\n"
pub const paused = "The class is paused.\n"
pub const ready_prompt = "> When you've read enough, type: ready\n"
pub const closing = "School closes early, with no winner.\n> To play again, type: start\n"

pub fn with_server(scenario: fn()) {
  scenarios.run(main, settings: ["--listen", "127.0.0.1:8090"], scenario)
}

// Sends text on the named connection, which stays open, and returns what arrives at once.
pub fn send(connection: Str, text: Str) -> Text {
  write_bytes(connection, text, 100ms).bytes().utf8_lossy()
}

pub fn receive(connection: Str) -> Text { send(connection, "") }

// Returns all that arrives until `marker` has.
pub fn receive_until(connection: Str, marker: Str) -> Text {
  reply = write_bytes_until(connection, "", 1m, so_far => so_far.bytes().contains(marker))
  text = reply.bytes().utf8_lossy()
  expect text.contains(marker)
  text
}

// Sends text, expects the server to close the connection within `time`, and returns what it sent.
pub fn last_words(connection: Str, text: Str, time: Duration) -> Text {
  reply = write_bytes(connection, text, time)
  expect reply.is_closed()
  reply.bytes().utf8_lossy()
}

// Reads and drops whatever these connections have been sent.
pub fn catch_up(connections: [Text]) {
  for connection in connections { _ = receive(connection) }
}

// Expects that each of these connections has been sent just `text` since it last read.
pub fn expect_all_read(connections: [Text], text: Str) {
  for connection in connections { expect receive(connection) == text }
}

// Types a line, and expects that all of `connections`, including the typist, read just `text`.
pub fn expect_announced(typist: Str, line: Str, connections: [Text], text: Str) {
  expect send(typist, "{line}\n") == text
  expect_all_read(connections.filter(connection => connection != typist), text)
}

// Expects that `marker` arrives this long after `since`, and returns all that does. A reply is
// returned 100 ms after it arrives, so `since` should be taken just after one.
pub fn expect_after(connection: Str, since: Int, time: Duration, marker: Str) -> Text {
  reply = write_bytes_until(connection, "", time + 1s, so_far => so_far.bytes().contains(marker))
  expect reply.bytes().contains(marker) and (checkpoint().at - since - time.ms()).abs() <= 100
  reply.bytes().utf8_lossy()
}

// Types a line at the name prompt, and returns the reply.
pub fn greeting(connection: Str, line: Str) -> Text {
  _ = receive(connection)
  send(connection, "{line}\n")
}

// Each of `people` joins the room on a connection of that name, and reads all that they're sent.
pub fn gather(people: [Text], room: Str = "1a") {
  for name in people { _ = greeting(name, "{name} {room}") }
  catch_up(people)
}

// The connection's name can then be used for a new one.
pub fn quit(connection: Str) {
  _ = last_words(connection, "quit\n", 1s)
  close(connection)
}

// Starts a game in which Sub is in charge, and no seat is the computer's.
pub fn start_class() {
  gather(five)
  _ = send("sub", "start\n")
}

// Waits for the substitute's prompt, and has them call a name, to which `voices` answer.
pub fn take_the_roll(substitute: Str, called: Str, voices: [Text]) {
  _ = receive_until(substitute, "call NAME")
  _ = send(substitute, "call {called}\n")
  for voice in voices { _ = send(voice, "here\n") }
}

// Plays on until the substitute is asked to call in `turn`. Returns all that they and `others`
// were sent.
pub fn play_until_call(substitute: Str, turn: Int, others: [Text] = []) -> Text {
  var text = receive_until(substitute, "--- Turn {turn} ")
  text.add(receive_until(substitute, "call NAME"))
  for connection in others { text.add(receive(connection)) }
  text
}

// Lets the rest of a lesson go by, and returns what a player reads at the bell.
pub fn play_until_bell(connection: Str, last_turn: Int, next_turn: Int = 2) -> Text {
  for turn in next_turn..=last_turn { _ = receive_until(connection, "--- Turn {turn} ") }
  bell = receive_until(connection, "type: ready")
  expect bell.contains("After the break")
  bell
}

// Puts a scoreboard on one line, as in "Cy 0 2 0 2, Sub 0 0 0 0".
pub fn in_brief(rows: [Row]) -> Text {
  rows.map(row => "{row.name} {row.flying} {row.answering} {row.catching} {row.total}").join(", ")
}

pub fn score_of(connection: Str) -> Text { in_brief(scoreboard_in(send(connection, "score\n"))) }

test "a shutdown says goodbye, and doesn't wait for an idle player" with scenarios {
  with_server(() => {
    _ = send("ann", "ann\n")
    since = checkpoint()
    send_sigterm()
    expect since.exit_codes() == [0]
    expect checkpoint().at - since.at < 1000
    expect receive("ann") == "The school is closing. Goodbye.\n"
  })
}

test "the break ends when the last player who was still reading leaves" with scenarios {
  with_server(() => {
    gather(["ann", "bo"])
    _ = send("ann", "start\n")
    _ = play_until_bell("ann", last_turn: 10)
    expect send("ann", "ready\n") == "Still reading: Bo.\n"
    close("bo")
    expect receive("ann").starts_with("Bo has gone home.\n\n===== LESSON 2 OF 5")
  })
}

// Five people meet in the attic, and choose six slow turns.
fn set_up_the_attic() {
  expect greeting("sub", "sub attic")
    .starts_with("Hello, Sub. In the room: Sub.\nRoom Attic: 10 turns a lesson, at normal pace.\n")
  gather(five[1..], "attic")
  catch_up(["sub"])
  expect_announced("ann", "set turns 6", five, "Room Attic: 6 turns a lesson, at normal pace.\n")
  expect_announced("bo", "SET pace Slow", five, "Room Attic: 6 turns a lesson, at slow pace.\n")
  for line in ["set turns 5", "set turns 21", "set pace quick"] {
    expect send("bo", "{line}\n") == pardon
  }

  expect send("cy", "pause\n") == start_prompt
  expect greeting("ed", "ed").lines()[1] == "Room 1a: 10 turns a lesson, at normal pace."
}

// Starts the attic's game, and plays it as far as the first call, with Ann out for three turns.
fn open_the_slow_window() {
  expect send("sub", "start\n")
    .contains("\n--- Turn 1 of 6. The substitute has 2 looks left. ---\n")
  since = checkpoint().at
  expect receive("ann").ends_with("\n> Sit tight, or type: fly TURNS (up to 6)\n")
  for line in ["fly 7\n", "fly 20\n"] {
    expect send("ann", line) == "You wouldn't be back by the bell.\n"
  }

  expect send("ann", "fly 21\n") == pardon
  expect send("ann", "fly 3\n") == "Out you go, for 3 turns and 9 points.\n"
  _ = receive("cy")
  expect send("cy", "set turns 10\n") == "The game has already started.\n"
  for line in ["stop\n", "resume\n"] {
    expect send("cy", line) == "This isn't the moment for that.\n"
  }

  _ = expect_after("sub", since, 14s, "call NAME")
}

test "a room chooses its own turns and pace, and keeps them until it's empty" with scenarios {
  with_server(() => {
    set_up_the_attic()
    open_the_slow_window()
    for name in five { quit(name) }
    expect greeting("hal", "hal attic").lines()[1]
      == "Room Attic: 10 turns a lesson, at normal pace."
  })
}

test "of a set and a start at once, the game has what was last announced" with scenarios {
  with_server(() => {
    gather(["ann", "bo", "cy"])
    lines: List<(Text, Text)> = [("ann", "set turns 6\n"), ("bo", "start\n")]
    replies = simulate(only: [], () => tasks.map(lines, ((name, line)) => send(name, line)))
    text = receive_until("cy", "--- Turn 1 ")
    if (replies[0] + receive("ann")).contains("already started") {
      expect text.contains("Turn 1 of 10.") and not text.contains("6 turns")
    } else {
      expect text.contains("6 turns a lesson") and text.contains("Turn 1 of 6.")
    }
  })
}

// Ann, Bo and Cy ask for a pause, and the game is played until it begins.
fn start_a_pause() {
  start_class()
  for name in ["ann", "bo", "cy"] { _ = send(name, "pause\n") }
  _ = receive_until("sub", paused)
}

test "when people resume and leave at the same moment, the turn begins once" with scenarios {
  with_server(() => {
    start_a_pause()
    lines: List<(Text, Text)> = [("ann", "resume\nresume\n"), ("bo", "resume\n"), ("cy", "quit\n")]
    _ = simulate(only: [], () => tasks.map(lines, ((name, line)) => send(name, line)))
    text = receive_until("sub", "call NAME")
    expect text.starts_with("Cy has gone home.\n\n--- Turn 2 of 10.")
      and text.count("--- Turn") == 1
  })
}

test "the last one back can fly at once, without waiting for the heading" with scenarios {
  with_server(() => {
    start_a_pause()
    for name in ["ann", "bo"] { close(name) }
    _ = receive("sub")
    expect send("cy", "resume\nfly 2\n").ends_with("Out you go, for 2 turns and 4 points.\n")
  })
}

test "when everyone votes or leaves at the same moment, the game stops once" with scenarios {
  with_server(() => {
    start_class()
    _ = play_until_bell("sub", last_turn: 10)
    _ = simulate(only: [], () => tasks.map(["ann", "bo", "cy", "di"], name => {
      send(name, if name == "di" { "quit\n" } else { "stop\nstop\nready\n" })
    }))

    wait(2m)
    text = receive("sub")
    expect text.count("votes to stop") == 3 and text.count(closing) == 1
    expect text.replace("Di has gone home.\n", "").ends_with(closing)
  })
}

const promised = "You'll get your pause before the next turn.\n"
const resume_prompt = "> When you're back, type: resume\n"

// Ann and Bo ask for a pause while Cy covers for Ann, and it begins once the roll is over.
fn pause_after_the_first_roll() {
  _ = send("sub", "call ann\n")
  since = checkpoint().at
  catch_up(five[1..])
  for name in ["ann", "bo"] { expect send(name, "pause\n") == promised }
  _ = send("cy", "here\n")

  roll = "\"Here!\" One voice. Ann is marked present.\n"
  expect expect_after("sub", since, 8s, paused) == roll + paused
  expect receive("ann") == "{roll}You owe somebody a favor.\n{paused}{resume_prompt}"
  expect receive("bo") == "{roll}That was Cy.\n{paused}{resume_prompt}"
  expect receive("cy") == "{roll}That was you.\n{paused}"
  expect receive("di") == "{roll}That was Cy.\n{paused}"
}

// Nothing happens until both are back. Flo comes to the door meanwhile.
fn sit_out_the_pause() {
  for line in ["fly 2\n", "pause\n", "resume\n"] { expect send("di", line) == paused }
  expect send("sub", "turn\n") == paused
  _ = greeting("flo", "flo attic")
  expect send("flo", "pause\n") == only_listening
  expect send("ann", "resume\n") == "Someone else is still away.\n"
  expect_all_read(five, "")

  expect send("bo", "resume\n").starts_with("\n--- Turn 2 of 6.")
  since = checkpoint().at
  expect receive("ann").ends_with("You're in the air, with 9 points at stake. 2 turns to go.\n")
  expect send("ann", "pause\n") == "You've had your pause for this game.\n"
  _ = expect_after("sub", since, 14s, "call NAME")
}

// Di asks for a pause in the last turn, gets it after the break, and never resumes.
fn pause_across_the_bell() {
  for turn in 2..=6 {
    if turn > 2 { _ = play_until_call("sub", turn) }
    _ = send("sub", "call bo\n")
    _ = send("bo", "here\n")
  }

  expect send("di", "pause\n").ends_with(promised)
  bell = receive_until("sub", "type: ready")
  var since = checkpoint().at
  expect bell.contains("\nTurn  1   2   3   4   5   6\n")
  expect in_brief(scoreboard_in(bell))
    == "Ann 9 0 0 9, Cy 0 2 0 2, Sub 0 0 0 0, Bo 0 0 0 0, Di 0 0 0 0"

  everyone = five + ["flo"]
  catch_up(everyone)
  expect_announced("cy", "stop", everyone, "Cy votes to stop (1 of 5 players).\n")

  opening = "\n===== LESSON 2 OF 6 =====\nAnn is in charge of Sub, Bo, Cy, Di and Flo.\n{paused}"
  expect expect_after("sub", since, 80s, paused) == opening
  since = checkpoint().at
  expect_all_read(["ann", "bo", "cy", "flo"], opening)
  expect receive("di") == opening + resume_prompt
  expect expect_after("sub", since, 120s, "--- Turn").starts_with("\n--- Turn 1 of 6.")
}

// Half of the players vote in the second break, and Flo's leaving makes that a majority.
fn stop_after_the_second_lesson() {
  _ = play_until_bell("sub", last_turn: 6)
  players = five + ["flo"]
  catch_up(players)
  expect_announced("sub", "stop", players, "Sub votes to stop (1 of 6 players).\n")
  expect send("sub", "stop\n") == "You've already voted.\n"
  expect_announced("ann", "stop", players, "Ann votes to stop (2 of 6 players).\n")
  expect_announced("bo", "stop", players, "Bo votes to stop (3 of 6 players).\n")
  _ = greeting("gus", "gus attic")
  expect send("gus", "stop\n") == only_listening
  expect_all_read(players, "Gus has arrived.\n")

  quit("flo")
  expect_all_read(five + ["gus"], "Flo has gone home.\n{closing}")
  wait(2m)
  expect_all_read(five + ["gus"], "")
}

// In a new game, Ann flies for all twenty turns, asks for a pause and quits.
fn fly_the_longest_flight() {
  news = "Room Attic: 20 turns a lesson, at slow pace.\n"
  expect_announced("ann", "set turns 20", five + ["gus"], news)
  expect send("ann", "set pace fast\nstart\n").contains("LESSON 1 OF 6 =====\nSub is in charge of ")
  since = checkpoint().at
  expect send("ann", "fly 20\n") == "Out you go, for 20 turns and 400 points.\n"
  expect send("ann", "pause\n") == promised
  quit("ann")

  var text = expect_after("sub", since, 4s, "call NAME")
  for turn in 1..=20 {
    if turn > 1 { text.add(play_until_call("sub", turn)) }
    text.add(send("sub", "call bo\n"))
  }

  expect not text.contains(paused) and not text.contains("THE BELL RINGS")
  winner = scoreboard_in(receive_until("sub", "type: ready"))[0]
  expect winner.name == "Ann" and winner.total == 400
}

// The room empties, and the next person to come plays one lesson alone.
fn stop_alone() {
  for name in ["sub", "bo", "cy", "di", "gus"] { quit(name) }
  expect greeting("hal", "hal attic").lines()[1] == "Room Attic: 10 turns a lesson, at normal pace."
  expect send("hal", "set pace fast\nstart\n")
    .contains("\n--- Turn 1 of 10. The substitute has 2 looks left. ---\n")
  _ = play_until_bell("hal", last_turn: 10)
  expect send("hal", "stop\n") == "Hal votes to stop (1 of 1 player).\n{closing}"
}

test "a room sets its timetable, pauses, stops and plays again" with scenarios {
  with_server(() => {
    set_up_the_attic()
    open_the_slow_window()
    pause_after_the_first_roll()
    sit_out_the_pause()
    pause_across_the_bell()
    stop_after_the_second_lesson()
    fly_the_longest_flight()
    stop_alone()
  })
}

fn ask_before_the_game() {
  expect greeting("sub", "score").starts_with("You aren't in a room yet.\nWhat's your name?")
  gather(five, "attic")
  expect send("ann", "score\n") == start_prompt
  expect send("ann", "score bo\n") == pardon
}

fn ask_around_the_first_answer() {
  _ = send("ann", "set turns 6\nstart\nfly 2\n")
  _ = send("bo", "fly 3\n")
  take_the_roll("sub", "ann", ["cy"])
  expect score_of("di") == "Sub 0 0 0 0, Ann 0 0 0 0, Bo 0 0 0 0, Cy 0 0 0 0, Di 0 0 0 0"

  _ = receive_until("sub", "--- Turn 2 ")
  since = checkpoint().at
  catch_up(five)
  expect in_brief(scoreboard_in(send("di", "SCORE\n")))
    == "Cy 0 2 0 2, Sub 0 0 0 0, Ann 0 0 0 0, Bo 0 0 0 0, Di 0 0 0 0"
  expect_all_read(five, "")
  expect expect_after("sub", since, 7s, "call NAME").starts_with("Not a sound")
}

const after_turn_2 = "Ann 4 0 0 4, Sub 0 0 2 2, Cy 0 1 0 1, Bo 0 0 0 0, Di 0 -1 0 -1"
const after_turn_3 = "Sub 0 0 4 4, Ann 4 0 0 4, Cy 0 1 0 1, Bo 0 0 0 0, Di 0 -1 0 -1"

fn ask_after_a_chorus() {
  _ = send("sub", "call bo\n")
  for name in ["cy", "di"] { _ = send(name, "here\n") }
  _ = receive_until("sub", "--- Turn 3 ")
  for name in ["ann", "bo"] { expect score_of(name) == after_turn_2 }
}

fn ask_after_a_look_and_in_a_pause() {
  _ = send("di", "fly 1\n")
  _ = send("cy", "pause\n")
  _ = receive_until("sub", "call NAME")
  expect send("sub", "turn\n").contains("Caught outside: Bo and Di.")
  expect score_of("cy") == after_turn_2

  _ = send("sub", "call cy\n")
  _ = send("cy", "here\n")
  _ = receive_until("sub", paused)
  expect score_of("cy") == after_turn_3
  wait(1m)
  expect_all_read(["sub", "cy"], "")
  expect send("cy", "resume\n").starts_with("\n--- Turn 4 ")
}

fn ask_around_the_bell() {
  _ = send("bo", "fly 3\n")
  for _ in 4..=5 { take_the_roll("sub", "cy", ["cy"]) }
  _ = receive_until("sub", "--- Turn 6 ")
  expect score_of("ann") == after_turn_3

  take_the_roll("sub", "cy", ["cy"])
  bell = receive_until("sub", "type: ready")
  expect in_brief(scoreboard_in(bell))
    == "Bo 9 0 0 9, Sub 0 0 4 4, Ann 4 0 0 4, Cy 0 1 0 1, Di 0 -1 0 -1"
  _ = greeting("flo", "flo attic")
  _ = receive("sub")
  for name in ["sub", "flo"] {
    reply = send(name, "score\n")
    expect scoreboard_in(reply) == scoreboard_in(bell)
      and bell.contains("\n\n{reply}After the break")
  }
}

fn ask_in_the_second_lesson() {
  _ = receive_until("bo", "Ann is in charge of")
  expect score_of("bo")
    == "Bo 0 0 0 9, Sub 0 0 0 4, Ann 0 0 0 4, Cy 0 0 0 1, Flo 0 0 0 0, Di 0 0 0 -1"
  _ = send("sub", "fly 1\n")
  take_the_roll("ann", "sub", ["flo"])
  _ = receive_until("bo", "--- Turn 2 ")
  expect score_of("bo")
    == "Bo 0 0 0 9, Sub 1 0 0 5, Ann 0 0 0 4, Flo 0 2 0 2, Cy 0 0 0 1, Di 0 0 0 -1"
}

fn ask_after_a_vote_to_stop() {
  _ = play_until_bell("bo", last_turn: 6, next_turn: 3)
  for name in ["sub", "ann", "cy", "di"] { _ = send(name, "stop\n") }
  expect receive("bo").ends_with(closing)
  expect send("bo", "score\n") == start_prompt
  _ = send("bo", "start\n")
  expect score_of("bo")
    == "Sub 0 0 0 0, Ann 0 0 0 0, Bo 0 0 0 0, Cy 0 0 0 0, Di 0 0 0 0, Flo 0 0 0 0"
}

test "score shows how the game stands, from before its start until after it's stopped"
    with scenarios {
  with_server(() => {
    ask_before_the_game()
    ask_around_the_first_answer()
    ask_after_a_chorus()
    ask_after_a_look_and_in_a_pause()
    ask_around_the_bell()
    ask_in_the_second_lesson()
    ask_after_a_vote_to_stop()
  })
}

test "of those who ask for the score at once, only a pupil sees who flew and answered"
    with scenarios {
  with_server(() => {
    start_class()
    (flyer, voice) = each(("ann", "Cy"), ("bo", "Di"))
    _ = greeting("spy", "spy")
    _ = send(flyer, "fly 1\n")
    take_the_roll("sub", flyer, [voice.lower_ascii()])
    _ = receive_until("sub", "--- Turn 2 ")
    boards = simulate(only: [], () => tasks.map(["sub", "spy", "ann"], name => score_of(name)))
    for board in boards[..2] {
      expect board == "Sub 0 0 0 0, Ann 0 0 0 0, Bo 0 0 0 0, Cy 0 0 0 0, Di 0 0 0 0"
    }

    expect boards[2].starts_with("{voice} 0 2 0 2, ")
  })
}

// Quits, joins again, and returns the greeting.
fn rejoin(name: Str, room: Str) -> Text {
  quit(name)
  greeting(name, "{name} {room}")
}

const in_cellar: List<Text> = ["ann", "bo", "cy", "flo"]

fn return_in_the_break() {
  gather(in_cellar[..3], "cellar")
  _ = send("ann", "set turns 6\nstart\n")
  _ = play_until_bell("ann", last_turn: 6)
  for name in ["bo", "cy"] {
    expect rejoin(name, "cellar").ends_with("quit\n\n{ready_prompt}")
  }

  gather(["flo"], "cellar")
  expect send("flo", "stop\n") == only_listening
  catch_up(in_cellar)
  expect_announced("ann", "stop", in_cellar, "Ann votes to stop (1 of 3 players).\n")
  expect send("ann", "ready\n") == "Still reading: Bo and Cy.\n"
  expect_announced("bo", "stop", in_cellar, "Bo votes to stop (2 of 3 players).\n{closing}")
}

fn return_in_the_lesson() {
  _ = send("ann", "start\n")
  _ = send("bo", "pause\n")
  _ = rejoin("bo", "cellar")
  expect send("bo", "here\n") == only_listening
  expect play_until_bell("bo", last_turn: 6).ends_with(ready_prompt)
  bell = checkpoint().at
  expect send("bo", "pause\n") == "You've had your pause for this game.\n"
  expect send("bo", "stop\n") == "Bo votes to stop (1 of 4 players).\n"

  _ = send("bo", "ready\n")
  _ = rejoin("bo", "cellar")
  expect send("ann", "stop\n").ends_with("Ann votes to stop (1 of 4 players).\n")
  for name in ["ann", "cy"] { _ = send(name, "ready\n") }
  expect send("flo", "ready\n").ends_with("Still reading: Bo.\n")
  _ = receive_until("bo", "LESSON 2")
  expect (checkpoint().at - bell - 40_000).abs() <= 100
}

test "those who return to their seats are players in the break" with scenarios {
  with_server(() => {
    return_in_the_break()
    return_in_the_lesson()
  })
}

const too_fast = "Not so fast. Try again in a few seconds.\n"

test "a room takes twenty sets in ten seconds, whoever sends them" with scenarios {
  with_server(() => {
    gather(["ann", "mal"], "hall")
    news = "Room Hall: 6 turns a lesson, at normal pace.\n".repeat(20)
    expect send("mal", "set turns 6\n".repeat(20) + "set turns 7\n") == news + too_fast
    expect receive("ann") == news

    wait(800ms)
    expect send("ann", "set pace fast\n") == too_fast
    expect send("ann", "set turns 5\n") == pardon
    wait(9800ms)
    expect_announced(
      "ann",
      "set pace fast",
      ["ann", "mal"],
      "Room Hall: 6 turns a lesson, at fast pace.\n",
    )
  })
}

test "a flood of sets doesn't disconnect a slow reader" with scenarios {
  with_server(() => {
    gather(["ann", "mal"], "gym")
    for _ in 0..80 { _ = send("mal", "set turns 6\nset turns 7\n".repeat(50)) }
    reply = send("ann", "who\n")
    expect reply.count("Room Gym: ") == 20 and reply.ends_with("In the room: Ann and Mal.\n")
  })
}

test "a shutdown says goodbye to a player who is partway through a line" with scenarios {
  with_server(() => {
    gather(["di"], "porch")
    _ = send("di", "x".repeat(each(2, 300)))
    send_sigterm()
    expect receive("di") == "The school is closing. Goodbye.\n"
  })
}
