// Checks that the built server keeps time beside clients that type as fast as they can. A scene
// can't show that, since its work takes no time.
import exec
import net
import settings
import tasks

const class_size = 30
const patience = 20s  // The two lessons need about a second.

fn main() {
  program = Env.get("PROGRAM") else panic("PROGRAM isn't set")
  port = settings.port("PORT") else panic("PORT isn't set")
  command = exec.any_program(program, ["--listen", "127.0.0.1:{port}", "--beat", "1ms"])
  :started(server) = exec.start(command, exec.Start { output: :pipe, error: :inherit })
    else panic("the server didn't start")
  if Exec.stream(server, :output)?.next() is none { panic("the server didn't start") }

  hurry_the_breaks(port)
  _ = exec.stop(server, :term, 10s)
}

// A whole class types ready over and over, through two lessons and their breaks.
fn hurry_the_breaks(port: net.Port) {
  class = List.filled_by(class_size, i => join(port, "p{i} hall"))
  class[0].add("start\n".bytes)
  deadline = Clock.monotonic() + patience
  tasks.each_index(class_size, i => {
    while not type_a_burst(class[i], "ready").contains("LESSON 3") {
      if Clock.monotonic() > deadline { panic("typing ready kept a break from ending") }
    }
  })
}

fn join(port: net.Port, name_and_room: Str) -> net.Conn {
  client = net.connect("127.0.0.1", port)
  client.add("{name_and_room}\n".bytes)
  _ = read_until(client, "type: start")
  client
}

// Returns what arrived until the server had dealt with all of the burst.
fn type_a_burst(client: net.Conn, line: Str) -> List<u8> {
  client.add(("{line}\n".repeat(500) + "who\n").bytes)
  read_until(client, "In the room")
}

fn read_until(client: net.Conn, marker: Str) -> List<u8> {
  var received = List<u8>()
  loop {
    chunk = client.next() else panic("a player was disconnected")
    received.extend(chunk)
    if received.last_items(chunk.size + marker.size).contains(marker) { return received }
  }
}
