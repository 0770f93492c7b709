// One room plays three games, in which its settings, pauses and votes all meet.
import server/scenarios { checkpoint, wait }
import ../helpers { scoreboard_in }
import ../main {
  catch_up, closing, expect_after, expect_all_read, expect_announced, five, greeting, in_brief,
  only_listening, paused, play_until_bell, play_until_call, quit, receive, receive_until, send,
  with_server,
}
import ./settings { open_the_slow_window, set_up_the_attic }

const promised = "You'll get your pause before the next turn.\n"
const resume_prompt = "> When you're back, type: resume\n"

// Ann and Bo ask for a pause while Cy covers for Ann, and it begins once the roll is over.
fn pause_after_the_first_roll() {
  _ = send("sub", "call ann\n")
  since = checkpoint().at
  catch_up(five[1..])
  for name in ["ann", "bo"] { expect send(name, "pause\n") == promised }
  _ = send("cy", "here\n")

  roll = "\"Here!\" One voice. Ann is marked present.\n"
  expect expect_after("sub", since, 8s, paused) == roll + paused
  expect receive("ann") == "{roll}You owe somebody a favor.\n{paused}{resume_prompt}"
  expect receive("bo") == "{roll}That was Cy.\n{paused}{resume_prompt}"
  expect receive("cy") == "{roll}That was you.\n{paused}"
  expect receive("di") == "{roll}That was Cy.\n{paused}"
}

// Nothing happens until both are back. Flo comes to the door meanwhile.
fn sit_out_the_pause() {
  for line in ["fly 2\n", "pause\n", "resume\n"] { expect send("di", line) == paused }
  expect send("sub", "turn\n") == paused
  _ = greeting("flo", "flo attic")
  expect send("flo", "pause\n") == only_listening
  expect send("ann", "resume\n") == "Someone else is still away.\n"
  expect_all_read(five, "")

  expect send("bo", "resume\n").starts_with("\n--- Turn 2 of 6.")
  since = checkpoint().at
  expect receive("ann").ends_with("You're in the air, with 9 points at stake. 2 turns to go.\n")
  expect send("ann", "pause\n") == "You've had your pause for this game.\n"
  _ = expect_after("sub", since, 14s, "call NAME")
}

// Di asks for a pause in the last turn, gets it after the break, and never resumes.
fn pause_across_the_bell() {
  for turn in 2..=6 {
    if turn > 2 { _ = play_until_call("sub", turn) }
    _ = send("sub", "call bo\n")
    _ = send("bo", "here\n")
  }

  expect send("di", "pause\n").ends_with(promised)
  bell = receive_until("sub", "type: ready")
  var since = checkpoint().at
  expect bell.contains("\nTurn  1   2   3   4   5   6\n")
  expect in_brief(scoreboard_in(bell))
    == "Ann 9 0 0 9, Cy 0 2 0 2, Sub 0 0 0 0, Bo 0 0 0 0, Di 0 0 0 0"

  everyone = five + ["flo"]
  catch_up(everyone)
  expect_announced("cy", "stop", everyone, "Cy votes to stop (1 of 5 players).\n")

  opening = "\n===== LESSON 2 OF 6 =====\nAnn is in charge of Sub, Bo, Cy, Di and Flo.\n{paused}"
  expect expect_after("sub", since, 80s, paused) == opening
  since = checkpoint().at
  expect_all_read(["ann", "bo", "cy", "flo"], opening)
  expect receive("di") == opening + resume_prompt
  expect expect_after("sub", since, 120s, "--- Turn").starts_with("\n--- Turn 1 of 6.")
}

// Half of the players vote in the second break, and Flo's leaving makes that a majority.
fn stop_after_the_second_lesson() {
  _ = play_until_bell("sub", last_turn: 6)
  players = five + ["flo"]
  catch_up(players)
  expect_announced("sub", "stop", players, "Sub votes to stop (1 of 6 players).\n")
  expect send("sub", "stop\n") == "You've already voted.\n"
  expect_announced("ann", "stop", players, "Ann votes to stop (2 of 6 players).\n")
  expect_announced("bo", "stop", players, "Bo votes to stop (3 of 6 players).\n")
  _ = greeting("gus", "gus attic")
  expect send("gus", "stop\n") == only_listening
  expect_all_read(players, "Gus has arrived.\n")

  quit("flo")
  expect_all_read(five + ["gus"], "Flo has gone home.\n{closing}")
  wait(2m)
  expect_all_read(five + ["gus"], "")
}

// In a new game, Ann flies for all twenty turns, asks for a pause and quits.
fn fly_the_longest_flight() {
  news = "Room Attic: 20 turns a lesson, at slow pace.\n"
  expect_announced("ann", "set turns 20", five + ["gus"], news)
  expect send("ann", "set pace fast\nstart\n").contains("LESSON 1 OF 6 =====\nSub is in charge of ")
  since = checkpoint().at
  expect send("ann", "fly 20\n") == "Out you go, for 20 turns and 400 points.\n"
  expect send("ann", "pause\n") == promised
  quit("ann")

  var text = expect_after("sub", since, 4s, "call NAME")
  for turn in 1..=20 {
    if turn > 1 { text.add(play_until_call("sub", turn)) }
    text.add(send("sub", "call bo\n"))
  }

  expect not text.contains(paused) and not text.contains("THE BELL RINGS")
  winner = scoreboard_in(receive_until("sub", "type: ready"))[0]
  expect winner.name == "Ann" and winner.total == 400
}

// The room empties, and the next person to come plays one lesson alone.
fn stop_alone() {
  for name in ["sub", "bo", "cy", "di", "gus"] { quit(name) }
  expect greeting("hal", "hal attic").lines()[1] == "Room Attic: 10 turns a lesson, at normal pace."
  expect send("hal", "set pace fast\nstart\n")
    .contains("\n--- Turn 1 of 10. The substitute has 2 looks left. ---\n")
  _ = play_until_bell("hal", last_turn: 10)
  expect send("hal", "stop\n") == "Hal votes to stop (1 of 1 player).\n{closing}"
}

test "a room sets its timetable, pauses, stops and plays again" with scenarios {
  with_server(() => {
    set_up_the_attic()
    open_the_slow_window()
    pause_after_the_first_roll()
    sit_out_the_pause()
    pause_across_the_bell()
    stop_after_the_second_lesson()
    fly_the_longest_flight()
    stop_alone()
  })
}
