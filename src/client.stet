// The rules that a client follows. It asks for one thing at a time, and asks until it's answered.
import ./protocol { NodeId }
import ./service { Operation, Reply, Request }

// How many ticks a client waits before it asks again.
const retry_ticks = 5

pub type Client {
  id: Size,
  // What it hasn't had an answer to. Only the first has been sent.
  pub readonly backlog: Deque<Operation> = Deque(),
  // The number of the first.
  number: Size = 0,
  // The node that answered last, and so is likely to be the primary.
  pub readonly primary: NodeId = 0,
  waited: Size = 0,
}

pub fn Client.new(id: Size) -> Client { Client { id } }

// The request that it's waiting on.
pub fn Client.request(self) -> Request? {
  Request { client: @id, number: @number, operation: try @backlog.first() }
}

pub fn Client.add(edit self, take operation: Operation) { @backlog.push_back(operation) }

// Returns the operation that this reply answers, or none if it's a duplicate.
pub fn Client.accept(edit self, from: NodeId, reply: Reply) -> Operation? {
  if reply.number != @number { return none }
  @number += 1
  @primary = from
  @waited = 0
  @backlog.pop_front()
}

// Returns the request if it's time to send it again, to every node.
pub fn Client.tick(edit self) -> Request? {
  if @backlog.is_empty() { return none }
  @waited += 1
  if @waited % retry_ticks == 0 { @request() } else { none }
}
