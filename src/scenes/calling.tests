// Calling a pupil by their number.
import server/scenarios
import ../main { gather, pardon, receive, receive_until, send, with_server }

const cyrillic_ann = "\u{410}nn"  // This looks just like Ann.
pub const look_alikes: List<Text> = ["sub", "zoë", cyrillic_ann, "ann", "2"]

// Starts a game of `look_alikes`, and plays it as far as the second turn's call.
pub fn call_the_look_alikes() {
  gather(look_alikes)
  _ = send("sub", "start\n")
  _ = send(cyrillic_ann, "fly 3\n")
  expect receive_until("sub", "call NAME").ends_with(
    "\n> Type: call NAME or call #NUMBER (#2 Zoë, #3 \u{410}nn, #4 Ann, #5 2)."
      + " Or first: turn (2 left)\n"
  )

  call = "The substitute calls: \"\u{410}nn?\"\n"
  verdict = "Silence. \u{410}nn is EXPOSED!\n"
  expect send("sub", "call #3\n") == call
  expect receive_until("sub", "call NAME").starts_with(verdict)
  for connection in look_alikes[1..] {
    expect receive(connection).cut_text(call).1 is some(rest) and rest.contains(verdict)
  }

  expect send("sub", "call #1\n") == "The substitute isn't a pupil.\n"
  expect send("sub", "call #0\n") == "#0 isn't in the register.\n"
  expect send("sub", "call #6\n") == "#6 isn't in the register.\n"
  for line in ["call #", "call # 3", "call #100"] { expect send("sub", "{line}\n") == pardon }

  expect send("zoë", "call #4\n") == "Only the substitute can do that.\n"
  expect send("sub", "call 2\n") == "The substitute calls: \"2?\"\n"
}

test "the substitute can call a pupil whose name they can't type" with scenarios {
  with_server(() => {
    call_the_look_alikes()
    expect send("sub", "help\n").contains("call #3")
  })
}
