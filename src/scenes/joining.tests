// Giving a name, and entering and leaving a room.
import tasks
import server/scenarios { close, wait }
import ../main { greeting, last_words, quit, receive, send, with_server }

test "players meet in a room, and other rooms don't hear them" with scenarios {
  with_server(() => {
    expect receive("ann").starts_with("ROLL CALL FOR BOOMERANGS\n")
    expect send("ann", "ann\r\n").starts_with("Hello, Ann. In the room: Ann.\n")
    expect send("other", "ann attic\n").contains("In the room: Ann.\n")
    expect send("bo", "bo\n").contains("In the room: Ann and Bo.\n")
    expect receive("ann") == "Bo has arrived.\n"

    close("bo")
    expect receive("ann") == "Bo has gone home.\n"
    expect send("ann", "who\n") == "In the room: Ann.\n"
    expect receive("other") == ""
    quit("ann")
  })
}

test "a room holds thirty" with scenarios {
  with_server(() => {
    for i in 0..30 { expect send("p{i}", "p{i}\n").contains("Hello") }
    expect send("late", "late\n").contains("That room is full.")
    expect send("late", "late attic\n").starts_with("Hello, Late.")
  })
}

test "of players who ask for the same name at once, one gets it" with scenarios {
  with_server(() => {
    replies = simulate(only: [], () => tasks.map_index(3, i => send("client-{i}", "ann\n")))
    expect replies.count(reply => reply.contains("Hello, Ann.")) == 1
    expect replies.count(reply => reply.contains("That name is taken.")) == 2
  })
}

test "a name has one spelling, and may be a command's word if a room follows it" with scenarios {
  with_server(() => {
    expect greeting("score", "score attic").starts_with(
      "Hello, Score. In the room: Score.\nRoom Attic: 10 turns a lesson, at normal pace.\n"
    )
    expect greeting("second", "Straße attic")
      .starts_with("Hello, Strasse. In the room: Score and Strasse.\n")
    expect greeting("third", "STRASSE attic") == "That name is taken. Try another.\n"
  })
}

test "a computer pupil's name can't be taken" with scenarios {
  name = each("wattle", "MULGA", "Myrtle", "ash")
  with_server(() => { expect send("a", "{name}\n").contains("That name is taken.") })
}

test "a player whose name was refused can quit, and doesn't join as Quit" with scenarios {
  with_server(() => {
    _ = send("ann", "ann\n")
    expect send("second", "ann\n").ends_with("That name is taken. Try another.\n")
    expect last_words("second", "quit\n", 1s) == "Goodbye. You'll be back.\n"
    expect receive("ann") == ""
  })
}

test "no command is taken for a name, and who, help and quit work without one" with scenarios {
  (line, answer) = each(
    ("quit", "Goodbye."),
    (" QUIT\r", "Goodbye."),
    ("help", "At any time: who, help, quit"),
    ("who", "You aren't in a room yet."),
    ("score", "You aren't in a room yet."),
    ("set turns 6", "You aren't in a room yet."),
    ("start", "You aren't in a room yet."),
    ("fly 3", "You aren't in a room yet."),
    ("here", "You aren't in a room yet."),
    ("call ann", "You aren't in a room yet."),
    ("call #3", "You aren't in a room yet."),
    ("turn", "You aren't in a room yet."),
    ("turn around", "You aren't in a room yet."),
    ("ready", "You aren't in a room yet."),
    ("pause", "You aren't in a room yet."),
    ("resume", "You aren't in a room yet."),
    ("stop", "You aren't in a room yet."),
  )
  earlier = each("", "ann\n", "?!\n")
  with_server(() => {
    _ = send("ann", "ann\n")
    _ = send("bo", earlier)
    reply = send("bo", "{line}\n")
    expect reply.contains(answer) and not reply.contains("Hello")
    expect receive("ann") == ""
    if answer != "Goodbye." {
      expect send("bo", "bo\n").starts_with("Hello, Bo. In the room: Ann and Bo.\n")
    }
  })
}

test "help explains how to set, pause, stop and see the score" with scenarios {
  with_server(() => {
    help = send("ann", "help\n")
    for typed in ["set turns", "set pace", "pause", "resume", "stop", "score"] {
      expect help.contains("\n  {typed} ")
    }
  })
}

test "a game ends when its room empties" with scenarios {
  with_server(() => {
    _ = send("ann", "ann\nstart\n")
    close("ann")
    expect send("bo", "bo\n").contains("type: start")
    wait(1m)
    expect receive("bo") == ""
  })
}
