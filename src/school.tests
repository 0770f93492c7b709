import sim
import system { FakeLog }

const ann = Address { name: "Ann", room: "Attic" }
const bo = Address { name: "Bo", room: "Attic" }
const cy = Address { name: "Cy", room: "Cellar" }

const apology = """
  Sorry, the server made a mistake, and this game can't go on.
  > When everyone is here, type: start

  """

with Shared = new(1s), Log = FakeLog {}

fn join(address: Address) {
  shared_state.change(Shared, (school, tx) => school.join(edit tx, address))
}

fn start(address: Address) {
  shared_state.change(Shared, (school, tx) => school.obey(edit tx, address, :start))
}

fn mail(address: Address) -> Text {
  shared_state.change(Shared, (school, _) => school.take_outbox(address)).text
}

// Keeps time while `scene` runs. No player can cause a failure, so each scene damages the state
// once, to stand in for a bug.
fn in_school_hours(scene: fn()) {
  sim.allow_panics(1)
  tasks.cancel_when(scene, keep_time)
}

test "a game that fails is abandoned, and the other rooms play on" {
  in_school_hours(() => {
    for address in [ann, bo, cy] { join(address) }
    for address in [ann, cy] { start(address) }
    _ = tasks.sleep(30s)
    _ = mail(ann)
    shared_state.change(Shared, (school, _) => school.outboxes.remove(bo))
    _ = tasks.sleep(1h)

    // The failed change got as far as Ann's letter, but none of it is sent.
    expect mail(ann) == apology
    expect Log.lines.size == 1 and Log.lines[0].starts_with("a game failed")
    elsewhere = mail(cy)
    expect elsewhere.count("THE BELL RINGS") == 5 and not elsewhere.contains("Sorry")

    shared_state.change(Shared, (school, tx) => school.leave(edit tx, bo))
    start(ann)
    _ = tasks.sleep(1h)
    expect mail(ann).count("THE BELL RINGS") == 5
    expect Log.lines.size == 1
  })
}

test "a panic in a room's own rules doesn't delay another room's alarm" {
  in_school_hours(() => {
    for address in [ann, bo, cy] { join(address) }
    start(cy)
    for address in [ann, bo, cy] { _ = mail(address) }

    // The attic has no game to wake. Its alarm is due as the cellar's window closes.
    shared_state.change(Shared, (school, tx) => school.deliver(edit tx, "Attic", Post { alarm: 7 }))
    _ = tasks.sleep(7100ms)
    expect mail(ann) == apology and mail(bo) == apology
    expect mail(cy).contains("> Type: call NAME")
  })
}

// Takes the next alarm and rings it, as keep_time does. Connections may act in between.
fn ring_next(meanwhile: fn()) {
  deadline = next_deadline() else panic("there's no alarm")
  _ = tasks.sleep(deadline - Clock.monotonic())
  alarm = shared_state.change(Shared, (school, _) => school.alarms.pop()) else panic("one is due")
  meanwhile()
  shared_state.change(Shared, (school, tx) => school.ring(edit tx, alarm))
}

fn say_ready(address: Address) {
  shared_state.change(Shared, (school, tx) => school.obey(edit tx, address, :move(:ready)))
}

test "the break ends on time, though someone types ready again or leaves just as it does" {
  for address in [ann, bo] { join(address) }
  start(ann)
  while not mail(ann).contains("type: ready") {
    ring_next(() => {})
  }

  for address in [ann, bo] { say_ready(address) }

  leaves = each(false, true)
  ring_next(() => {
    _ = tasks.sleep(1ms)
    if leaves {
      shared_state.change(Shared, (school, tx) => school.leave(edit tx, bo))
    } else {
      say_ready(bo)
    }
  })

  expect mail(ann).contains("LESSON 2")
}

test "a room that empties during a pause leaves no alarm for the next people in it" {
  join(ann)
  start(ann)
  shared_state.change(Shared, (school, tx) => school.obey(edit tx, ann, :move(:pause)))
  while not mail(ann).contains("The class is paused.") {
    ring_next(() => {})
  }

  shared_state.change(Shared, (school, tx) => school.leave(edit tx, ann))
  join(bo)
  _ = mail(bo)
  tasks.cancel_when(() => { _ = tasks.sleep(1h) }, keep_time)
  expect mail(bo) == "" and Log.lines.is_empty()
}
