// Resuming from a pause. src/scenes/long_evening.tests has whole pauses, with their times.
// Ann, Bo and Cy ask for a pause, and the game is played until it begins.
import tasks
import server/scenarios { close }
import ../main { paused, receive, receive_until, send, start_class, with_server }

fn start_a_pause() {
  start_class()
  for name in ["ann", "bo", "cy"] { _ = send(name, "pause\n") }
  _ = receive_until("sub", paused)
}

test "when people resume and leave at the same moment, the turn begins once" with scenarios {
  with_server(() => {
    start_a_pause()
    lines: List<(Text, Text)> = [("ann", "resume\nresume\n"), ("bo", "resume\n"), ("cy", "quit\n")]
    _ = simulate(only: [], () => tasks.map(lines, ((name, line)) => send(name, line)))
    text = receive_until("sub", "call NAME")
    expect text.starts_with("Cy has gone home.\n\n--- Turn 2 of 10.")
      and text.count("--- Turn") == 1
  })
}

test "the last one back can fly at once, without waiting for the heading" with scenarios {
  with_server(() => {
    start_a_pause()
    for name in ["ann", "bo"] { close(name) }
    _ = receive("sub")
    expect send("cy", "resume\nfly 2\n").ends_with("Out you go, for 2 turns and 4 points.\n")
  })
}
