// Asking for the score.
import tasks
import server/scenarios { checkpoint, wait }
import ../helpers { scoreboard_in }
import ../main {
  catch_up, closing, expect_after, expect_all_read, five, gather, greeting, in_brief, pardon,
  paused, play_until_bell, receive, receive_until, score_of, send, start_class, start_prompt,
  take_the_roll, with_server,
}

fn ask_before_the_game() {
  expect greeting("sub", "score").starts_with("You aren't in a room yet.\nWhat's your name?")
  gather(five, "attic")
  expect send("ann", "score\n") == start_prompt
  expect send("ann", "score bo\n") == pardon
}

fn ask_around_the_first_answer() {
  _ = send("ann", "set turns 6\nstart\nfly 2\n")
  _ = send("bo", "fly 3\n")
  take_the_roll("sub", "ann", ["cy"])
  expect score_of("di") == "Sub 0 0 0 0, Ann 0 0 0 0, Bo 0 0 0 0, Cy 0 0 0 0, Di 0 0 0 0"

  _ = receive_until("sub", "--- Turn 2 ")
  since = checkpoint().at
  catch_up(five)
  expect in_brief(scoreboard_in(send("di", "SCORE\n")))
    == "Cy 0 2 0 2, Sub 0 0 0 0, Ann 0 0 0 0, Bo 0 0 0 0, Di 0 0 0 0"
  expect_all_read(five, "")
  expect expect_after("sub", since, 7s, "call NAME").starts_with("Not a sound")
}

const after_turn_2 = "Ann 4 0 0 4, Sub 0 0 2 2, Cy 0 1 0 1, Bo 0 0 0 0, Di 0 -1 0 -1"
const after_turn_3 = "Sub 0 0 4 4, Ann 4 0 0 4, Cy 0 1 0 1, Bo 0 0 0 0, Di 0 -1 0 -1"

fn ask_after_a_chorus() {
  _ = send("sub", "call bo\n")
  for name in ["cy", "di"] { _ = send(name, "here\n") }
  _ = receive_until("sub", "--- Turn 3 ")
  for name in ["ann", "bo"] { expect score_of(name) == after_turn_2 }
}

fn ask_after_a_look_and_in_a_pause() {
  _ = send("di", "fly 1\n")
  _ = send("cy", "pause\n")
  _ = receive_until("sub", "call NAME")
  expect send("sub", "turn\n").contains("Caught outside: Bo and Di.")
  expect score_of("cy") == after_turn_2

  _ = send("sub", "call cy\n")
  _ = send("cy", "here\n")
  _ = receive_until("sub", paused)
  expect score_of("cy") == after_turn_3
  wait(1m)
  expect_all_read(["sub", "cy"], "")
  expect send("cy", "resume\n").starts_with("\n--- Turn 4 ")
}

fn ask_around_the_bell() {
  _ = send("bo", "fly 3\n")
  for _ in 4..=5 { take_the_roll("sub", "cy", ["cy"]) }
  _ = receive_until("sub", "--- Turn 6 ")
  expect score_of("ann") == after_turn_3

  take_the_roll("sub", "cy", ["cy"])
  bell = receive_until("sub", "type: ready")
  expect in_brief(scoreboard_in(bell))
    == "Bo 9 0 0 9, Sub 0 0 4 4, Ann 4 0 0 4, Cy 0 1 0 1, Di 0 -1 0 -1"
  _ = greeting("flo", "flo attic")
  _ = receive("sub")
  for name in ["sub", "flo"] {
    reply = send(name, "score\n")
    expect scoreboard_in(reply) == scoreboard_in(bell)
      and bell.contains("\n\n{reply}After the break")
  }
}

fn ask_in_the_second_lesson() {
  _ = receive_until("bo", "Ann is in charge of")
  expect score_of("bo")
    == "Bo 0 0 0 9, Sub 0 0 0 4, Ann 0 0 0 4, Cy 0 0 0 1, Flo 0 0 0 0, Di 0 0 0 -1"
  _ = send("sub", "fly 1\n")
  take_the_roll("ann", "sub", ["flo"])
  _ = receive_until("bo", "--- Turn 2 ")
  expect score_of("bo")
    == "Bo 0 0 0 9, Sub 1 0 0 5, Ann 0 0 0 4, Flo 0 2 0 2, Cy 0 0 0 1, Di 0 0 0 -1"
}

fn ask_after_a_vote_to_stop() {
  _ = play_until_bell("bo", last_turn: 6, next_turn: 3)
  for name in ["sub", "ann", "cy", "di"] { _ = send(name, "stop\n") }
  expect receive("bo").ends_with(closing)
  expect send("bo", "score\n") == start_prompt
  _ = send("bo", "start\n")
  expect score_of("bo")
    == "Sub 0 0 0 0, Ann 0 0 0 0, Bo 0 0 0 0, Cy 0 0 0 0, Di 0 0 0 0, Flo 0 0 0 0"
}

test "score shows how the game stands, from before its start until after it's stopped"
    with scenarios {
  with_server(() => {
    ask_before_the_game()
    ask_around_the_first_answer()
    ask_after_a_chorus()
    ask_after_a_look_and_in_a_pause()
    ask_around_the_bell()
    ask_in_the_second_lesson()
    ask_after_a_vote_to_stop()
  })
}

test "of those who ask for the score at once, only a pupil sees who flew and answered"
    with scenarios {
  with_server(() => {
    start_class()
    (flyer, voice) = each(("ann", "Cy"), ("bo", "Di"))
    _ = greeting("spy", "spy")
    _ = send(flyer, "fly 1\n")
    take_the_roll("sub", flyer, [voice.lower_ascii()])
    _ = receive_until("sub", "--- Turn 2 ")
    boards = simulate(only: [], () => tasks.map(["sub", "spy", "ann"], name => score_of(name)))
    for board in boards[..2] {
      expect board == "Sub 0 0 0 0, Ann 0 0 0 0, Bo 0 0 0 0, Cy 0 0 0 0, Di 0 0 0 0"
    }

    expect boards[2].starts_with("{voice} 0 2 0 2, ")
  })
}
