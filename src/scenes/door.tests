// Arriving during a lesson.
import tasks
import server/scenarios { close, write_bytes_until }
import ../main {
  catch_up, expect_all_read, greeting, only_listening, play_until_call, quit, receive,
  receive_until, send, start_class, with_server,
}
import ./calling { call_the_look_alikes, look_alikes }

test "a substitute who comes back under a pupil's name can't see the empty seats" with scenarios {
  with_server(() => {
    start_class()
    _ = send("ann", "fly 1\n")
    close("bo")
    expect send("spy", "bo\n").ends_with("Listen at the door until there's a seat for you.\n")
    expect send("spy", "fly 1\n") == only_listening

    // The computer may have sent Bo's seat flying too.
    expect receive_until("spy", "Whoosh") is "Whoosh. (1)\n" | "Whoosh, whoosh. (2)\n"
    expect receive("cy").contains("Empty seats: Ann")
  })
}

test "a name can't carry a message into a lesson, since its owner waits at the door"
    with scenarios {
  with_server(() => {
    call_the_look_alikes()
    _ = play_until_call("sub", 3)
    expect send("sub", "call #04\n") == "The substitute calls: \"Ann?\"\n"
    _ = send("ann", "here\n")
    catch_up(look_alikes)
    expect greeting("hint", "AnnAnswered").starts_with(
      "Hello, Annanswered. In the room: Sub, Zoë, \u{410}nn, Ann, 2 and Annanswered.\n"
    )
    expect_all_read(look_alikes, "")
    expect send("sub", "who\n") == "In the room: Sub, Zoë, \u{410}nn, Ann and 2.\n"

    everyone = look_alikes + ["hint"]
    _ = play_until_call("sub", 4, everyone)
    expect greeting("flo", "Flo")
      .starts_with("Hello, Flo. In the room: Sub, Zoë, \u{410}nn, Ann, 2 and Flo.\n")
    expect not play_until_call("sub", 5, everyone).contains("Flo")
    quit("flo")
    expect not play_until_call("sub", 6, everyone).contains("Flo")

    others = everyone.filter(connection => connection != "zoë")
    quit("zoë")
    expect_all_read(others, "Zoë has gone home.\n")
    _ = play_until_call("sub", 7, others)
    expect greeting("zoë again", "Zoë").starts_with("Hello, Zoë.")
    expect_all_read(others, "")
    expect send("sub", "who\n") == "In the room: Sub, \u{410}nn, Ann and 2.\n"

    for turn in 8..=10 {
      expect not play_until_call("sub", turn, others).contains("has arrived")
    }

    bell = receive_until("sub", "Zoë has arrived.\n")
    expect bell.contains("total so far") and bell.count("has arrived") == 2
    expect bell.ends_with("\nAnnanswered has arrived.\nZoë has arrived.\n")
    present = others + ["zoë again"]
    for connection in present { expect not (bell + receive(connection)).contains("Flo") }

    _ = greeting("gus", "Gus")
    expect_all_read(present, "Gus has arrived.\n")
    lesson = receive_until("zoë again", "call NAME")
    expect lesson.starts_with("\n===== LESSON 2 OF 7 =====\nZoë is in charge of ")
    expect lesson.contains("(#1 Sub, #3 \u{410}nn, #4 Ann, #5 2, #6 Annanswered, #7 Gus).")
  })
}

// Joins and types three commands. Returns all that arrives until the last has been answered.
fn knock(name: Str) -> Text {
  write_bytes_until(name, "{name}\nwho\nhere\nstart\n", 5s, so_far => {
    text = so_far.bytes().utf8_lossy()
    text.contains("already started") or text.count("You aren't in a room yet.") == 3
  })
    .bytes()
    .utf8_lossy()
}

test "people who crowd the door at once go unheard, and can still fill the room" with scenarios {
  with_server(() => {
    start_class()
    _ = receive_until("sub", "call NAME")
    replies = simulate(only: [], () => tasks.map_index(26, i => knock("p{i}")))
    expect replies.count(reply => reply.contains("That room is full.")) == 1
    for i, reply in replies {
      if reply.contains("That room is full.") { continue }
      expect reply.count("In the room: Sub, Ann, Bo, Cy, Di and P{i}.\n") == 2
    }

    newcomers = List.filled_by(26, i => i).filter(i => replies[i].contains("Hello"))
    expect greeting("late", "p{newcomers[0]}") == "That name is taken. Try another.\n"
    expect send("sub", "who\n") == "In the room: Sub, Ann, Bo, Cy and Di.\n"

    for turn in 2..=10 {
      expect not play_until_call("sub", turn).contains("has arrived")
    }

    bell = receive_until("sub", "type: ready") + receive("sub")
    expect bell.count("has arrived") == 25
    expect newcomers.all(i => bell.contains("\nP{i} has arrived.\n"))
  })
}
