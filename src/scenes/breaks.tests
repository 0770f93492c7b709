// The break between lessons, and its vote to stop.
import tasks
import server/scenarios { checkpoint, close, wait }
import ../main {
  catch_up, closing, expect_announced, five, gather, greeting, only_listening, play_until_bell,
  quit, ready_prompt, receive, receive_until, send, with_server,
}

test "the break ends when the last player who was still reading leaves" with scenarios {
  with_server(() => {
    gather(["ann", "bo"])
    _ = send("ann", "start\n")
    _ = play_until_bell("ann", last_turn: 10)
    expect send("ann", "ready\n") == "Still reading: Bo.\n"
    close("bo")
    expect receive("ann").starts_with("Bo has gone home.\n\n===== LESSON 2 OF 5")
  })
}

test "when everyone votes or leaves at the same moment, the game stops once" with scenarios {
  with_server(() => {
    gather(five)
    _ = send("sub", "set turns 6\nstart\n")
    _ = play_until_bell("sub", last_turn: 6)
    _ = simulate(only: [], () => tasks.map(["ann", "bo", "cy", "di"], name => {
      send(name, if name == "di" { "quit\n" } else { "stop\nstop\nready\n" })
    }))

    wait(2m)
    text = receive("sub")
    expect text.count("votes to stop") == 3 and text.count(closing) == 1
    expect text.replace("Di has gone home.\n", "").ends_with(closing)
  })
}

// Quits, joins again, and returns the greeting.
fn rejoin(name: Str, room: Str) -> Text {
  quit(name)
  greeting(name, "{name} {room}")
}

const in_cellar: List<Text> = ["ann", "bo", "cy", "flo"]

fn return_in_the_break() {
  gather(in_cellar[..3], "cellar")
  _ = send("ann", "set turns 6\nstart\n")
  _ = play_until_bell("ann", last_turn: 6)
  for name in ["bo", "cy"] {
    expect rejoin(name, "cellar").ends_with("quit\n\n{ready_prompt}")
  }

  gather(["flo"], "cellar")
  expect send("flo", "stop\n") == only_listening
  catch_up(in_cellar)
  expect_announced("ann", "stop", in_cellar, "Ann votes to stop (1 of 3 players).\n")
  expect send("ann", "ready\n") == "Still reading: Bo and Cy.\n"
  expect_announced("bo", "stop", in_cellar, "Bo votes to stop (2 of 3 players).\n{closing}")
}

fn return_in_the_lesson() {
  _ = send("ann", "start\n")
  _ = send("bo", "pause\n")
  _ = rejoin("bo", "cellar")
  expect send("bo", "here\n") == only_listening
  expect play_until_bell("bo", last_turn: 6).ends_with(ready_prompt)
  bell = checkpoint().at
  expect send("bo", "pause\n") == "You've had your pause for this game.\n"
  expect send("bo", "stop\n") == "Bo votes to stop (1 of 4 players).\n"

  _ = send("bo", "ready\n")
  _ = rejoin("bo", "cellar")
  expect send("ann", "stop\n").ends_with("Ann votes to stop (1 of 4 players).\n")
  for name in ["ann", "cy"] { _ = send(name, "ready\n") }
  expect send("flo", "ready\n").ends_with("Still reading: Bo.\n")
  _ = receive_until("bo", "LESSON 2")
  expect (checkpoint().at - bell - 40_000).abs() <= 100
}

test "those who return to their seats are players in the break" with scenarios {
  with_server(() => {
    return_in_the_break()
    return_in_the_lesson()
  })
}
