// Plays whole games against the built server, at a thousand times the usual pace: the largest class
// with the longest names and lessons, and beside it two hundred rooms with one person in each.
import net
import tasks
import unix
import ./built_server { join }

const class_size = 30
const small_rooms = 200
const last_line = "To play again, type: start"

fn main() {
  stopped = built_server.run(play_every_game)

  // On Windows, :term is a kill.
  if stopped is not :exited(0) and Process.system() is not :windows {
    panic("the server didn't stop cleanly")
  }
}

fn play_every_game(port: net.Port) {
  var clients = List<net.Conn>()
  for i in 0..class_size {
    clients.push(join(port, "{"𠀀".repeat(18)}{i.zero_pad(2)} hall"))
  }

  for i in 0..small_rooms { clients.push(join(port, "ann room{i}")) }
  clients[class_size - 1].add("set turns 20\n".bytes)
  for client in clients[class_size - 1..] { client.add("start\n".bytes) }

  games = tasks.map_index(clients.size, i => play(clients[i]))
  notebooks = games.map(game => game.count("THE ATTENDANCE NOTEBOOK"))
  if notebooks != List.filled(class_size, class_size) + List.filled(small_rooms, 5) {
    panic("a player missed a lesson")
  }

  for game in games[..class_size] {
    if game.count("--- Turn 20 of 20.") != class_size { panic("a lesson was cut short") }
    if not game.contains("The class is paused.") { panic("the class never paused") }
    if game.count("total so far") <= class_size { panic("score got no scoreboard") }
  }
}

// Flies and answers at every chance, which makes for the longest notebooks, asks for the score in
// every turn, and pauses in the second lesson. Returns all that arrived.
fn play(client: net.Conn) -> Text {
  var received = List<u8>()
  loop {
    chunk = client.next() else panic("a player was disconnected")
    if chunk.contains("fly TURNS") and Random.below(4) > 0 { client.add("fly 1\n".bytes) }
    if chunk.contains("type: here") { client.add("here\n".bytes) }
    if chunk.contains("--- Turn") { client.add("score\n".bytes) }
    if chunk.contains("LESSON 2 OF") { client.add("pause\n".bytes) }
    if chunk.contains("type: resume") { client.add("resume\n".bytes) }
    received.extend(chunk)

    // The game's last line may be split between chunks, or followed by the reply to a late move.
    if received.last_items(chunk.size + last_line.size).contains(last_line) {
      return received.utf8_lossy()
    }
  }
}
