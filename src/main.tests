// These tests run the real main on a simulated network and clock.
import tasks
import server/scenarios { checkpoint, close, send_sigterm, wait, write_bytes }

fn with_server(scenario: fn()) {
  scenarios.run(main, settings: ["--listen", "127.0.0.1:8090"], scenario)
}

// Sends text on the named connection, which stays open, and returns what arrives at once.
fn send(connection: Str, text: Str) -> Text {
  write_bytes(connection, text, 100ms).bytes().utf8_lossy()
}

fn receive(connection: Str) -> Text { send(connection, "") }

test "players meet in a room, and other rooms don't hear them" with scenarios {
  with_server(() => {
    expect receive("ann").starts_with("ROLL CALL FOR BOOMERANGS\n")
    expect send("ann", "ann\r\n") == "Hello, Ann. In the room: Ann.\n"
    expect send("other", "ann attic\n").contains("In the room: Ann.\n")
    expect send("bo", "bo\n").contains("In the room: Ann and Bo.\n")
    expect receive("ann") == "Bo has arrived.\n"

    close("bo")
    expect receive("ann") == "Bo has gone home.\n"
    expect send("ann", "who\n") == "In the room: Ann.\n"
    expect receive("other") == ""
    expect write_bytes("ann", "quit\n", 1s).is_closed()
  })
}

test "a slip of the fingers or a long silence doesn't cost a player their place" with scenarios {
  with_server(() => {
    expect send("ann", "?!\n").ends_with("Try again.\n")
    expect send("ann", "ann\n").starts_with("Hello, Ann.")
    expect send("ann", "hree\n").starts_with("Pardon?")
    expect send("ann", "x".repeat(5000) + "\n") == "That line is too long.\n"
    wait(5m)
    expect send("ann", "\nwho\n") == "In the room: Ann.\n"
  })
}

test "of players who ask for the same name at once, one gets it" with scenarios {
  with_server(() => {
    replies = simulate(only: [], () => tasks.map_index(3, i => send("client-{i}", "ann\n")))
    expect replies.count(reply => reply.contains("Hello, Ann.")) == 1
    expect replies.count(reply => reply.contains("That name is taken.")) == 2
  })
}

test "a room holds thirty" with scenarios {
  with_server(() => {
    for i in 0..30 { expect send("p{i}", "p{i}\n").contains("Hello") }
    expect send("late", "late\n").contains("That room is full.")
    expect send("late", "late attic\n").starts_with("Hello, Late.")
  })
}

test "a shutdown says goodbye, and doesn't wait for an idle player" with scenarios {
  with_server(() => {
    _ = send("ann", "ann\n")
    since = checkpoint()
    send_sigterm()
    expect since.exit_codes() == [0]
    expect checkpoint().at - since.at < 1000
    expect receive("ann") == "The school is closing. Goodbye.\n"
  })
}
