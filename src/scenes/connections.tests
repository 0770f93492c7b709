// Long lines, slow typists and slow readers.
import server/scenarios { close, wait, write_bytes, write_bytes_until }
import ../main {
  gather, greeting, last_words, pardon, receive, receive_until, send, start_class, start_prompt,
  with_server,
}

test "a slip of the fingers or a long silence doesn't cost a player their place" with scenarios {
  with_server(() => {
    expect send("ann", "?!\n").ends_with("Try again.\n")
    expect send("ann", "ann\n").starts_with("Hello, Ann.")
    expect send("ann", "hree\n").starts_with("Pardon?")
    expect send("ann", "x".repeat(5000) + "\n") == "That line is too long.\n"
    wait(5m)
    expect send("ann", "\nwho\n") == "In the room: Ann.\n"
  })
}

test "a connection that gives no name is closed after a minute" with scenarios {
  with_server(() => {
    _ = receive("ann")
    wait(58s)
    expect receive("ann") == ""
    expect last_words("ann", "", 3s) == "You took too long. Goodbye.\n"
  })
}

test "a line over 256 bytes ends a connection that has no name yet" with scenarios {
  with_server(() => {
    expect greeting("stranger", "x".repeat(256))
      == "A name is one word of up to 20 letters or digits. Try again.\n"
    expect last_words("stranger", "x".repeat(257) + "\n", 1s) == "That line is too long. Goodbye.\n"
  })
}

test "direction marks count toward a line's length, and are otherwise ignored" with scenarios {
  mark = "\u{200e}"
  company = "In the room: Score and Strasse.\n"
  with_server(() => {
    gather(["score", "Straße"], "attic")
    expect send("score", "who{mark.repeat(84)}\n") == company
    expect send("score", "who{mark.repeat(85)}\n") == "That line is too long.\n"
    expect send("score", "{mark}\n") == ""
    expect send("score", "who\n") == company
  })
}

test "a player may take any time over a line, but not over their name" with scenarios {
  with_server(() => {
    gather(["di"], "porch")
    _ = send("di", "wh")
    gather(["eve"], "porch")
    expect receive("di") == "Eve has arrived.\n"
    wait(5m)
    expect send("di", "o\n") == "In the room: Di and Eve.\n"

    _ = send("stranger", "wh")
    wait(58s)
    expect receive("stranger") == ""
    expect last_words("stranger", "", 3s) == "You took too long. Goodbye.\n"
  })
}

test "wherever a player stops in a line, they still hear the room, and can finish it later"
    with scenarios {
  company = "In the room: Di and Eve.\n"
  too_long = "That line is too long.\n"
  (line, reply) = each<(Text, Text)>(
    ("who\r\n", company),
    ("Zoë\n", pardon),
    ("  \n", ""),
    ("who".pad_start(256) + "\r\n", company),
    ("who".pad_start(257) + "\n", too_long),
    ("quit".pad_start(600) + "\r\n", too_long),
    ("x".repeat(50_000) + "\n", too_long),
  )
  stop = each(1, line.size / 2, line.size - 2, line.size - 1)
  with_server(() => {
    gather(["di"], "porch")
    _ = write_bytes("di", line.bytes[..stop], 100ms)
    gather(["eve"], "porch")
    expect receive("di") == "Eve has arrived.\n"
    wait(5m)
    expect send("eve", "set turns 6\n") == receive("di")
    rest = concat([line.bytes[stop..], "score\n"])
    expect write_bytes("di", rest, 100ms).bytes().utf8_lossy() == reply + start_prompt
  })
}

test "a player who falls too far behind is told so, and leaves the room" with scenarios {
  with_server(() => {
    _ = send("ann", "ann\n")

    // Each visit sends Ann over 150 bytes, which she doesn't read.
    for _ in 0..2500 {
      _ = send("visitor", "{"𠀀".repeat(20)}\nquit\n")
      close("visitor")
    }

    reply = write_bytes_until("ann", "", 1m, so_far => so_far.is_closed())
    expect reply.is_closed()
      and reply.bytes().ends_with("You have fallen too far behind. Goodbye.\n")
    expect send("bo", "bo\n").contains("In the room: Bo.\n")
  })
}

test "a player who stops reading doesn't hold up the class" with scenarios {
  with_server(() => {
    start_class()
    _ = write_bytes_until("bo", "help\n".repeat(1000), 0s, _ => true)
    expect receive_until("ann", "Turn 3").count("The substitute calls") == 2
  })
}
