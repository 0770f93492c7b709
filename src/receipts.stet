// Tells when a connection has gone dead, from how much of its text the peer has acknowledged. TCP's
// keepalive only finds one that has no text waiting, and its retries last a quarter of an hour.

const patience = 30s

pub type ByteCount = Int where it >= 0

pub type Receipts {
  kept_up_at: MonotonicTime,  // when the peer last acknowledged something, or had nothing waiting
  // The bytes that the system has surely taken. A write that's stuck mustn't count, since what the
  // system has yet to take of it would look as if it had been acknowledged.
  flushed: ByteCount = 0,
  acknowledged: ByteCount = 0,  // at least
  waiting: ByteCount = 0,       // when it was last noted
}

pub fn Receipts.new(now: MonotonicTime) -> Receipts { Receipts { kept_up_at: now } }

pub fn Receipts.note_flushed(edit self, total: ByteCount) { @flushed = total }

// `waiting` is how many bytes the system is holding for the peer.
pub fn Receipts.note_waiting(edit self, waiting: ByteCount, now: MonotonicTime) {
  acknowledged = max(@acknowledged, @flushed - waiting)

  // Whatever is waiting now is new, so the peer's time to acknowledge it starts here.
  had_caught_up = @waiting == 0

  // The system doesn't say how much has been acknowledged, and it takes two signs to tell. The
  // first is missed if new text takes the place of the old, and the second while a write is stuck.
  has_acknowledged = waiting < @waiting or acknowledged > @acknowledged

  if had_caught_up or has_acknowledged { @kept_up_at = now }
  @acknowledged = acknowledged
  @waiting = waiting
}

pub fn Receipts.is_peer_alive(self, now: MonotonicTime) -> Bool { now - @kept_up_at < patience }
