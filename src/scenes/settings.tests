// Choosing a room's turns and pace, and the limit on doing so.
// Five people meet in the attic, and choose six slow turns.
import tasks
import server/scenarios { checkpoint, wait }
import ../main {
  catch_up, expect_after, expect_announced, five, gather, greeting, pardon, quit, receive,
  receive_until, send, start_prompt, with_server,
}

pub fn set_up_the_attic() {
  expect greeting("sub", "sub attic")
    .starts_with("Hello, Sub. In the room: Sub.\nRoom Attic: 10 turns a lesson, at normal pace.\n")
  gather(five[1..], "attic")
  catch_up(["sub"])
  expect_announced("ann", "set turns 6", five, "Room Attic: 6 turns a lesson, at normal pace.\n")
  expect_announced("bo", "SET pace Slow", five, "Room Attic: 6 turns a lesson, at slow pace.\n")
  for line in ["set turns 5", "set turns 21", "set pace quick"] {
    expect send("bo", "{line}\n") == pardon
  }

  expect send("cy", "pause\n") == start_prompt
  expect greeting("ed", "ed").lines()[1] == "Room 1a: 10 turns a lesson, at normal pace."
}

// Starts the attic's game, and plays it as far as the first call, with Ann out for three turns.
pub fn open_the_slow_window() {
  expect send("sub", "start\n")
    .contains("\n--- Turn 1 of 6. The substitute has 2 looks left. ---\n")
  since = checkpoint().at
  expect receive("ann").ends_with("\n> Sit tight, or type: fly TURNS (up to 6)\n")
  for line in ["fly 7\n", "fly 20\n"] {
    expect send("ann", line) == "You wouldn't be back by the bell.\n"
  }

  expect send("ann", "fly 21\n") == pardon
  expect send("ann", "fly 3\n") == "Out you go, for 3 turns and 9 points.\n"
  _ = receive("cy")
  expect send("cy", "set turns 10\n") == "The game has already started.\n"
  for line in ["stop\n", "resume\n"] {
    expect send("cy", line) == "This isn't the moment for that.\n"
  }

  _ = expect_after("sub", since, 14s, "call NAME")
}

test "a room chooses its own turns and pace, and keeps them until it's empty" with scenarios {
  with_server(() => {
    set_up_the_attic()
    open_the_slow_window()
    for name in five { quit(name) }
    expect greeting("hal", "hal attic").lines()[1]
      == "Room Attic: 10 turns a lesson, at normal pace."
  })
}

test "of a set and a start at once, the game has what was last announced" with scenarios {
  with_server(() => {
    gather(["ann", "bo", "cy"])
    lines: List<(Text, Text)> = [("ann", "set turns 6\n"), ("bo", "start\n")]
    replies = simulate(only: [], () => tasks.map(lines, ((name, line)) => send(name, line)))
    text = receive_until("cy", "--- Turn 1 ")
    if (replies[0] + receive("ann")).contains("already started") {
      expect text.contains("Turn 1 of 10.") and not text.contains("6 turns")
    } else {
      expect text.contains("6 turns a lesson") and text.contains("Turn 1 of 6.")
    }
  })
}

const too_fast = "Not so fast. Try again in a few seconds.\n"

test "a room takes twenty sets in ten seconds, whoever sends them" with scenarios {
  with_server(() => {
    gather(["ann", "mal"], "hall")
    news = "Room Hall: 6 turns a lesson, at normal pace.\n".repeat(20)
    expect send("mal", "set turns 6\n".repeat(20) + "set turns 7\n") == news + too_fast
    expect receive("ann") == news

    wait(800ms)
    expect send("ann", "set pace fast\n") == too_fast
    expect send("ann", "set turns 5\n") == pardon
    wait(9800ms)
    expect_announced(
      "ann",
      "set pace fast",
      ["ann", "mal"],
      "Room Hall: 6 turns a lesson, at fast pace.\n",
    )
  })
}

test "a room that empties forgets its sets" with scenarios {
  with_server(() => {
    since = checkpoint().at
    gather(["mal"], "hall")
    expect send("mal", "set turns 6\n".repeat(20)).count("6 turns a lesson") == 20
    quit("mal")
    gather(["mal"], "hall")
    expect send("mal", "set pace fast\n") == "Room Hall: 10 turns a lesson, at fast pace.\n"
    expect checkpoint().at - since < 5000
  })
}

test "a flood of sets doesn't disconnect a slow reader" with scenarios {
  with_server(() => {
    gather(["ann", "mal"], "gym")
    for _ in 0..80 { _ = send("mal", "set turns 6\nset turns 7\n".repeat(50)) }
    reply = send("ann", "who\n")
    expect reply.count("Room Gym: ") == 20 and reply.ends_with("In the room: Ann and Mal.\n")
  })
}
