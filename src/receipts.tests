import random

const capacity = 100_000  // of the system's buffer

type Socket { written: Int = 0, acknowledged: Int = 0 }

fn Socket.is_stuck(self) -> Bool { @written - @acknowledged > capacity }

fn Socket.waiting(self) -> Int { min(@written - @acknowledged, capacity) }

fn Socket.write(edit self, edit receipts: Receipts, size: Int) {
  if not @is_stuck() { @written += size }
  if not @is_stuck() { receipts.note_flushed(@written) }
}

test "a peer is dead just when it has acknowledged none of its waiting text for 30 seconds" (
  seed: u64,
) {
  var dice = random.new(seed), socket = Socket {}, now = Clock.monotonic()
  var receipts = Receipts.new(now), kept_up_at = now
  dies_at = now + 1s * dice.below(300)
  busyness = each(0.05, 0.5, 1.0)
  while now - kept_up_at < 30s {
    now += 1s
    if socket.waiting() == 0 {
      kept_up_at = now
    } else if now < dies_at and (now - kept_up_at >= 29s or dice.chance(0.1)) {
      socket.acknowledged += dice.between(1, socket.waiting())
      kept_up_at = now
    }

    if dice.chance(busyness) { socket.write(edit receipts, dice.between(1, 200)) }
    if now > dies_at and dice.chance(0.03) { socket.write(edit receipts, 2 * capacity) }
    receipts.note_waiting(socket.waiting(), now)
    expect receipts.is_peer_alive(now) == (now - kept_up_at < 30s)
  }
}

test "a peer that's slowly making room for a stuck write is alive" {
  start = Clock.monotonic()
  var receipts = Receipts.new(start)
  for seconds in 1..100 {
    now = start + 1s * seconds
    receipts.note_waiting(capacity - seconds / 20, now)
    expect receipts.is_peer_alive(now)
  }
}
