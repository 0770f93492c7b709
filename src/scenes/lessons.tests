// Starting a game, and playing a turn.
import tasks
import server/scenarios { checkpoint, close, wait }
import ../main {
  five, gather, receive, receive_until, score_of, send, start_class, take_the_roll, with_server,
}

test "README.md's example of one turn runs as shown" with scenarios {
  with_server(() => {
    gather(five)
    var sub = send("sub", "start\n")
    var ann = receive("ann") + send("ann", "fly 3\n")
    sub += receive_until("sub", "call NAME") + send("sub", "call ann\n")
    var cy = receive("cy") + send("cy", "here\n")
    sub += receive_until("sub", "--- Turn 2 ")
    ann += receive("ann")
    cy += receive("cy")

    expect sub.starts_with("""

      ===== LESSON 1 OF 5 =====
      Sub is in charge of Ann, Bo, Cy and Di.

      --- Turn 1 of 10. The substitute has 2 looks left. ---
      You write on the blackboard, and listen.
      Whoosh. (1)
      > Type: call NAME or call #NUMBER (#2 Ann, #3 Bo, #4 Cy, #5 Di). Or first: turn (2 left)
      The substitute calls: "Ann?"
      "Here!" One voice. Ann is marked present.

      """)
    expect ann.contains("""
      > Sit tight, or type: fly TURNS (up to 10)
      Out you go, for 3 turns and 9 points.
      Whoosh. (1)
      The substitute calls: "Ann?"
      That's you, and you're somewhere over the bike sheds.
      "Here!" One voice. Ann is marked present.
      You owe somebody a favor.

      """)
    expect cy.contains("""
      > Sit tight, or type: fly TURNS (up to 10)
      Whoosh. (1)
      Empty seats: Ann.
      The substitute calls: "Ann?"
      > Ann is OUT! Leave it to Bo and Di, or quick, type: here
      You say "here", and hope.
      "Here!" One voice. Ann is marked present.
      That was you.

      """)
  })
}

test "of players who start at once, one does" with scenarios {
  with_server(() => {
    gather(["ann", "bo"])
    replies = simulate(only: [], () => tasks.map(["ann", "bo"], name => send(name, "start\n")))
    expect replies.all(reply => reply.count("LESSON 1 OF 5") == 1)
    expect replies.count(reply => reply.contains("already")) == 1
  })
}

test "each phase lasts its time, and a call replaces the substitute's deadline" with scenarios {
  with_server(() => {
    start_class()
    _ = receive_until("sub", "call NAME")
    wait(10s)
    _ = send("sub", "call ann\n")
    var since = checkpoint().at
    _ = send("ann", "here\n")
    expect receive_until("sub", "Turn 2").contains("Ann is marked present.")
    expect 3900 <= checkpoint().at - since <= 4100

    since = checkpoint().at
    expect send("bo", "here\n").ends_with("This isn't the moment for that.\n")
    _ = receive_until("sub", "call NAME")
    expect 6900 <= checkpoint().at - since <= 7100

    since = checkpoint().at
    expect receive_until("sub", "The substitute calls").starts_with("You dither")
    expect 11900 <= checkpoint().at - since <= 12100
  })
}

test "pupils who answer at the same moment expose the absentee" with scenarios {
  with_server(() => {
    start_class()
    _ = send("ann", "fly 3\n")
    _ = receive_until("sub", "call NAME")
    _ = send("sub", "call ann\n")
    _ = simulate(only: [], () => tasks.map(["bo", "cy"], name => send(name, "here\nhere\n")))
    expect receive_until("sub", "Turn 2")
      .starts_with("\"H-Here-ere!\" More than one voice. Ann is EXPOSED!\n")
    expect receive("ann").contains("You lose this flight's 9 points")
  })
}

test "the substitute's connection carries the same words, whoever flies and answers"
    with scenarios {
  with_server(() => {
    start_class()
    (flyer, voice) = each(("ann", "bo"), ("ann", "cy"), ("bo", "ann"), ("cy", "di"))
    _ = send(flyer, "fly 1\n")
    var text = send("sub", "who\n") + receive_until("sub", "call NAME")
    text.add(send("sub", "call ann\n"))
    _ = send(voice, "here\n")
    text.add(send("sub", "who\n") + receive_until("sub", "call NAME"))
    expect text == """
      In the room: Sub, Ann, Bo, Cy and Di.
      Whoosh. (1)
      > Type: call NAME or call #NUMBER (#2 Ann, #3 Bo, #4 Cy, #5 Di). Or first: turn (2 left)
      The substitute calls: "Ann?"
      In the room: Sub, Ann, Bo, Cy and Di.
      "Here!" One voice. Ann is marked present.

      --- Turn 2 of 10. The substitute has 2 looks left. ---
      You write on the blackboard, and listen.
      Whoosh. (1)
      > Type: call NAME or call #NUMBER (#2 Ann, #3 Bo, #4 Cy, #5 Di). Or first: turn (2 left)

      """
  })
}

test "the computer takes over from a substitute who leaves" with scenarios {
  with_server(() => {
    start_class()
    close("sub")
    expect receive_until("ann", "Turn 3").contains("Sub has gone home.")
  })
}

// Ann, Bo and Cy leave for two turns, and Di answers for Ann.
fn cover_as_the_entire_class() {
  for name in ["ann", "bo", "cy"] { _ = send(name, "fly 2\n") }
  _ = receive_until("sub", "call NAME")
  expect send("sub", "call #06\n") == "#6 isn't in the register.\n"
  _ = send("sub", "call ann\n")
  expect receive("ann").ends_with("\nThat's you, and you're somewhere over the bike sheds.\n")
  expect send("ann", "here\n") == "You're in the air, and nothing can bring you back early.\n"
  expect receive("di").ends_with("\n> You are the ENTIRE CLASS. Quick, type: here\n")
  _ = send("di", "here\n")
  expect send("di", "here\n") == "You've already answered.\n"
  expect receive_until("sub", "--- Turn 2 ")
    .starts_with("\"Here!\" One voice. Ann is marked present.\n")
}

// All three land, and Ann leaves again just as the substitute turns around.
fn catch_the_second_flight() {
  expect receive_until("ann", "--- Turn 3 ").contains("\nYou drop into your seat with 4 points.\n")
  _ = send("ann", "fly 2\n")
  expect receive_until("sub", "call NAME").contains("\nWhoosh, whoosh, whoosh, whoosh. (4)\n")
  expect send("sub", "turn\n").starts_with("The substitute TURNS AROUND! Caught outside: Ann.\n")
  _ = send("sub", "call bo\n")
  for name in ["cy", "di"] {
    expect receive(name).ends_with("\nBo is seated, and can answer.\n")
  }

  expect receive_until("ann", "--- Turn 4 ")
    .ends_with("\nYou're in the air, in disgrace. 1 turn to go.\n")
}

test "pupils are told how they stand as they fly, cover, land and are caught" with scenarios {
  with_server(() => {
    gather(five, "loft")
    _ = send("sub", "start\n")
    cover_as_the_entire_class()
    take_the_roll("sub", "di", ["di"])
    catch_the_second_flight()
    expect score_of("di") == "Di 0 5 0 5, Ann 4 0 0 4, Bo 4 0 0 4, Cy 4 0 0 4, Sub 0 0 2 2"
  })
}
