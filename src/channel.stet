// One Go channel in a running model. Only the number of queued values matters, not what they are.

pub type Channel {
  pub readonly capacity: Size,
  pub readonly queued: Size = 0,
  pub readonly is_closed: Bool = false,
}
  // **Never overfilled.** This covers every channel in every state of every schedule.
  claim @queued <= @capacity

pub fn Channel.new(capacity: Size) -> Channel { Channel { capacity } }

// Whether a send finishes with no receiver's help. On a closed channel it does, by panicking.
pub fn Channel.is_ready_to_send(self) -> Bool { @is_closed or @queued < @capacity }

// Whether a receive finishes with no sender's help.
pub fn Channel.is_ready_to_receive(self) -> Bool { @is_closed or @queued > 0 }

// Whether a value can only cross by going straight from a sender to a receiver.
pub fn Channel.needs_handover(self) -> Bool { @capacity == 0 and not @is_closed }

// Returns false if the channel is closed, which is a panic in Go.
pub fn Channel.send(edit self) -> Bool {
  proved require @is_ready_to_send()
  claim result == not @is_closed
  claim @queued == old @queued + if result { 1 } else { 0 }
  claim @capacity == old @capacity and @is_closed == old @is_closed

  if @is_closed { return false }
  @queued += 1
  true
}

// Returns Go's `ok`, which is false once a closed channel has been drained.
pub fn Channel.receive(edit self) -> Bool {
  proved require @is_ready_to_receive()
  claim result == (old @queued > 0)
  claim result or @is_closed
  claim @queued == old @queued - if result { 1 } else { 0 }
  claim @capacity == old @capacity and @is_closed == old @is_closed

  if @queued == 0 { return false }
  @queued -= 1
  true
}

// Returns false if the channel was already closed, which is a panic in Go.
pub fn Channel.close(edit self) -> Bool {
  claim result == not old @is_closed
  claim @is_closed and @queued == old @queued and @capacity == old @capacity

  not replace(edit @is_closed, true)
}

test "a closed channel gives up its values before it says that it's closed" {
  var channel = Channel.new(1)
  expect not channel.is_ready_to_receive()
  expect channel.send() and not channel.is_ready_to_send()
  expect channel.close() and not channel.close() and not channel.send()
  expect channel.receive() and not channel.receive()
}
