// Starts the built server, and connects players to it, for the scripts that are written in Stet.
import exec
import net
import settings

// The server runs at a thousand times the usual pace. Returns how it ended, once `scene` has.
pub fn run<E>(scene: fn(net.Port) fails E) -> exec.StopResult {
  program = Env.get("PROGRAM") else panic("PROGRAM isn't set")
  port = settings.port("PORT") else panic("PORT isn't set")
  command = exec.any_program(program, ["--listen", "127.0.0.1:{port}", "--beat", "1ms"])
  :started(server) = exec.start(command, exec.Start { output: :pipe, error: :inherit })
    else panic("the server didn't start")
  if Exec.stream(server, :output)?.next() is none { panic("the server didn't start") }

  scene(port)
  exec.stop(server, :term, 10s)
}

pub fn join(port: net.Port, name_and_room: Str) -> net.Conn {
  client = net.connect("127.0.0.1", port)
  client.add("{name_and_room}\n".bytes)
  _ = read_until(client, "type: start")
  client
}

// Returns all that arrives until `marker` has.
pub fn read_until(client: net.Conn, marker: Str) -> List<u8> {
  var received = List<u8>()
  loop {
    chunk = client.next() else panic("a player was disconnected")
    received.extend(chunk)
    if received.last_items(chunk.size + marker.size).contains(marker) { return received }
  }
}
