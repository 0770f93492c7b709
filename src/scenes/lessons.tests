// Starting a game, and playing a turn.
import tasks
import server/scenarios { checkpoint, close, wait }
import ../main { gather, receive, receive_until, send, start_class, with_server }

test "of players who start at once, one does" with scenarios {
  with_server(() => {
    gather(["ann", "bo"])
    replies = simulate(only: [], () => tasks.map(["ann", "bo"], name => send(name, "start\n")))
    expect replies.all(reply => reply.count("LESSON 1 OF 5") == 1)
    expect replies.count(reply => reply.contains("already")) == 1
  })
}

test "each phase lasts its time, and a call replaces the substitute's deadline" with scenarios {
  with_server(() => {
    start_class()
    _ = receive_until("sub", "call NAME")
    wait(10s)
    _ = send("sub", "call ann\n")
    var since = checkpoint().at
    _ = send("ann", "here\n")
    expect receive_until("sub", "Turn 2").contains("Ann is marked present.")
    expect 3900 <= checkpoint().at - since <= 4100

    since = checkpoint().at
    expect send("bo", "here\n").ends_with("This isn't the moment for that.\n")
    _ = receive_until("sub", "call NAME")
    expect 6900 <= checkpoint().at - since <= 7100

    since = checkpoint().at
    expect receive_until("sub", "The substitute calls").starts_with("You dither")
    expect 11900 <= checkpoint().at - since <= 12100
  })
}

test "pupils who answer at the same moment expose the absentee" with scenarios {
  with_server(() => {
    start_class()
    _ = send("ann", "fly 3\n")
    _ = receive_until("sub", "call NAME")
    _ = send("sub", "call ann\n")
    _ = simulate(only: [], () => tasks.map(["bo", "cy"], name => send(name, "here\nhere\n")))
    expect receive_until("sub", "Turn 2")
      .starts_with("\"H-Here-ere!\" More than one voice. Ann is EXPOSED!\n")
    expect receive("ann").contains("You lose this flight's 9 points")
  })
}

test "the substitute's connection carries the same words, whoever flies and answers"
    with scenarios {
  with_server(() => {
    start_class()
    (flyer, voice) = each(("ann", "bo"), ("ann", "cy"), ("bo", "ann"), ("cy", "di"))
    _ = send(flyer, "fly 1\n")
    var text = send("sub", "who\n") + receive_until("sub", "call NAME")
    text.add(send("sub", "call ann\n"))
    _ = send(voice, "here\n")
    text.add(send("sub", "who\n") + receive_until("sub", "call NAME"))
    expect text == """
      In the room: Sub, Ann, Bo, Cy and Di.
      Whoosh. (1)
      > Type: call NAME or call #NUMBER (#2 Ann, #3 Bo, #4 Cy, #5 Di). Or first: turn (2 left)
      The substitute calls: "Ann?"
      In the room: Sub, Ann, Bo, Cy and Di.
      "Here!" One voice. Ann is marked present.

      --- Turn 2 of 10. The substitute has 2 looks left. ---
      You write on the blackboard, and listen.
      Whoosh. (1)
      > Type: call NAME or call #NUMBER (#2 Ann, #3 Bo, #4 Cy, #5 Di). Or first: turn (2 left)

      """
  })
}

test "the computer takes over from a substitute who leaves" with scenarios {
  with_server(() => {
    start_class()
    close("sub")
    expect receive_until("ann", "Turn 3").contains("Sub has gone home.")
  })
}
