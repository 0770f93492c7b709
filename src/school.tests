import random
import sim
import system { FakeLog }

const ann = Address { name: "Ann", room: "Attic" }
const bo = Address { name: "Bo", room: "Attic" }
const cy = Address { name: "Cy", room: "Cellar" }

const apology = """
  Sorry, the server made a mistake, and this game can't go on.
  > When everyone is here, type: start

  """

with Shared = new(1s), Log = FakeLog {}

fn join(address: Address) {
  shared_state.change(Shared, (school, tx) => school.join(edit tx, address))
}

fn leave(address: Address) {
  shared_state.change(Shared, (school, tx) => school.leave(edit tx, address))
}

fn obey(address: Address, command: Command) {
  shared_state.change(Shared, (school, tx) => school.obey(edit tx, address, command))
}

fn start(address: Address) { obey(address, :start) }

fn mail(address: Address) -> Text {
  shared_state.change(Shared, (school, _) => school.take_outbox(address)).text
}

// Keeps time while `scene` runs. No player can cause a failure, so each scene damages the state
// once, to stand in for a bug.
fn in_school_hours(scene: fn()) {
  sim.allow_panics(1)
  tasks.cancel_when(scene, keep_time)
}

test "a game that fails is abandoned, and the other rooms play on" {
  in_school_hours(() => {
    for address in [ann, bo, cy] { join(address) }
    for address in [ann, cy] { start(address) }
    _ = tasks.sleep(30s)
    _ = mail(ann)
    shared_state.change(Shared, (school, _) => school.outboxes.remove(bo))
    _ = tasks.sleep(1h)

    // The failed change got as far as Ann's letter, but none of it is sent.
    expect mail(ann) == apology
    expect Log.lines.size == 1 and Log.lines[0].starts_with("a game failed")
    elsewhere = mail(cy)
    expect elsewhere.count("THE BELL RINGS") == 5 and not elsewhere.contains("Sorry")

    leave(bo)
    start(ann)
    _ = tasks.sleep(1h)
    expect mail(ann).count("THE BELL RINGS") == 5
    expect Log.lines.size == 1
  })
}

test "a panic in a room's own rules doesn't delay another room's alarm" {
  in_school_hours(() => {
    for address in [ann, bo, cy] { join(address) }
    start(cy)
    for address in [ann, bo, cy] { _ = mail(address) }

    // The attic has no game to wake. Its alarm is due as the cellar's window closes.
    shared_state.change(Shared, (school, tx) => school.deliver(edit tx, "Attic", Post {
      alarm: :set(7),
    }))

    _ = tasks.sleep(7100ms)
    expect mail(ann) == apology and mail(bo) == apology
    expect mail(cy).contains("> Type: call NAME")
  })
}

// Takes the next alarm and rings it, as keep_time does. Connections may act in between.
fn ring_next(meanwhile: fn()) {
  deadline = next_deadline() else panic("there's no alarm")
  _ = tasks.sleep(deadline - Clock.monotonic())
  alarm = shared_state.change(Shared, (school, _) => school.alarms.pop()) else panic("one is due")
  meanwhile()
  shared_state.change(Shared, (school, tx) => school.ring(edit tx, alarm))
}

fn ring_until_ann_reads(words: Str) {
  while not mail(ann).contains(words) {
    ring_next(() => {})
  }
}

test "the break ends on time, though someone types ready again or leaves just as it does" {
  for address in [ann, bo] { join(address) }
  start(ann)
  ring_until_ann_reads("type: ready")

  for address in [ann, bo] { obey(address, :move(:ready)) }

  leaves = each(false, true)
  ring_next(() => {
    _ = tasks.sleep(1ms)
    if leaves { leave(bo) } else { obey(bo, :move(:ready)) }
  })

  expect mail(ann).contains("LESSON 2")
}

test "a room that empties during a pause leaves no alarm for the next people in it" {
  join(ann)
  start(ann)
  obey(ann, :move(:pause))
  ring_until_ann_reads("The class is paused.")

  leave(ann)
  join(bo)
  _ = mail(bo)
  tasks.cancel_when(() => { _ = tasks.sleep(1h) }, keep_time)
  expect mail(bo) == "" and Log.lines.is_empty()
}

test "however long someone floods a room with commands, the others are soon sent no more" (
  commands: [Command; 3],
) {
  for address in [ann, bo] { join(address) }
  if each<Text?>(none, "--- Turn 1", "call NAME", "type: ready") is some(moment) {
    start(ann)
    ring_until_ann_reads(moment)
  }

  for round in 0..50 {
    for command in commands { obey(ann, command) }
    news = mail(bo)
    if round > 20 { expect news == "" }
  }
}

test "a set is refused just when its room has taken twenty in the last ten real seconds" (seed: u64)
    with Shared = new(1m) {
  var dice = random.new(seed), taken = List<(Text, MonotonicTime)>(), turns = Map<Text, Int>()
  everyone = [ann, bo, cy]
  for address in everyone { join(address) }
  for address in everyone { _ = mail(address) }
  for _ in 0..300 {
    _ = tasks.sleep(1ms * dice.below(if dice.chance(0.05) { 5000 } else { 100 }))
    sender = everyone[dice.below(3)]
    wanted = dice.between(6, 20)
    now = Clock.monotonic()
    obey(sender, :set(:turns(wanted)))

    is_taken = taken.count(((room, at)) => room == sender.room and now - at < 10s) < 20
    if is_taken {
      taken.push((sender.room, now))
      turns[sender.room] = wanted
    }

    for reader in everyone {
      expect mail(reader)
        == if is_taken and reader.room == sender.room {
          "Room {reader.room}: {wanted} turns a lesson, at normal pace.\n"
        } else if reader == sender {
          "Not so fast. Try again in a few seconds.\n"
        } else {
          ""
        }
    }
  }

  start(ann)
  expect mail(ann).contains("--- Turn 1 of {turns["Attic"]}.")
}

test "a set during a game is refused for that, and doesn't count" with Shared = new(1ms) {
  join(ann)
  earlier = each(19, 20)
  for _ in 0..earlier { obey(ann, :set(:turns(6))) }
  start(ann)
  _ = mail(ann)
  obey(ann, :set(:turns(7)))
  expect mail(ann) == "The game has already started.\n"

  ring_until_ann_reads("To play again")

  obey(ann, :set(:turns(7)))
  expect mail(ann).starts_with(if earlier == 19 { "Room Attic: 7 turns" } else { "Not so fast." })
}
