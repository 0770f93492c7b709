// Tells when a connection has gone dead, from how much of its text the peer has acknowledged. TCP's
// keepalive only finds one that has no text waiting, and its retries last a quarter of an hour.

const patience = 30s

pub type ByteCount = Int where it >= 0

pub type Receipts {
  kept_up_at: MonotonicTime,  // when the peer last acknowledged something, or had nothing waiting
  // The bytes that the system has surely taken. A write that's stuck mustn't count, since what the
  // system has yet to take of it would look as if it had been acknowledged.
  flushed: ByteCount = 0,
  acknowledged: ByteCount = 0,  // at least
  waiting: ByteCount = 0,       // at the last check
}

pub fn Receipts.new(now: MonotonicTime) -> Receipts { Receipts { kept_up_at: now } }

pub fn Receipts.note_flushed(edit self, total: ByteCount) { @flushed = total }

// `waiting` is how many bytes the system is holding for the peer. Returns false if it's dead.
pub fn Receipts.check(edit self, waiting: ByteCount, now: MonotonicTime) -> Bool {
  acknowledged = max(@acknowledged, @flushed - waiting)
  if @waiting == 0 or waiting < @waiting or acknowledged > @acknowledged { @kept_up_at = now }
  @acknowledged = acknowledged
  @waiting = waiting
  now - @kept_up_at < patience
}
