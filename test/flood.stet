// Checks that the built server keeps time beside clients that type as fast as they can. A scene
// can't show that, since its work takes no time.
import net
import tasks
import ./built_server { join, read_until }

const class_size = 30
const patience = 20s  // The two lessons need about a second.

fn main() { _ = built_server.run(hurry_the_breaks) }

// A whole class types ready over and over, through two lessons and their breaks.
fn hurry_the_breaks(port: net.Port) {
  class = List.filled_by(class_size, i => join(port, "p{i} hall"))
  class[0].add("start\n".bytes)
  deadline = Clock.monotonic() + patience
  tasks.each_index(class_size, i => {
    while not type_a_burst(class[i], "ready").contains("LESSON 3") {
      if Clock.monotonic() > deadline { panic("typing ready kept a break from ending") }
    }
  })
}

// Returns what arrived until the server had dealt with all of the burst.
fn type_a_burst(client: net.Conn, line: Str) -> List<u8> {
  client.add(("{line}\n".repeat(500) + "who\n").bytes)
  read_until(client, "In the room")
}
