// The rules that a client follows. It asks for one thing at a time, and asks until it's answered.
import ./protocol { NodeId }
import ./service { Operation, Reply, Request }

// How many ticks a client waits before it asks again.
const retry_ticks = 5

pub type Client {
  pub readonly id: Size,
  // What it hasn't had an answer to. Only the first has been sent.
  pub readonly backlog: Deque<Operation> = Deque(),
  // The number of the first.
  pub readonly number: Size = 0,
  // The node that answered last, and so is likely to be the primary.
  pub readonly primary: NodeId = 0,
  waited: Size = 0,
  // All that it has ever been handed. An operation's place here is its request's number.
  pub readonly handed: ProofOnly<List<Operation>> = proof_only([]),
}
  claim @number + @backlog.size == @handed.size
  claim every at in 0..@backlog.size { @backlog[at] == @handed[@number + at] }

// It was handed this very request, and has had the answers to all those before it.
pub spec fn Client.has_reached(self, request: Request) -> Bool {
  request.client == @id
    and request.number <= @number
    and @handed.get(request.number) == request.operation
}

pub fn Client.new(id: Size) -> Client { Client { id } }

// The request that it's waiting on.
pub fn Client.request(self) -> Request? {
  claim if result is some(request) { @has_reached(request) }
  claim never allocates  // So its copies, of which a slow network holds many, share any name.

  Request { client: @id, number: @number, operation: try @backlog.first() }
}

pub fn Client.add(edit self, take operation: Operation) {
  claim @handed == old @handed + [old operation]

  @handed = proof_only(@handed + [operation])
  @backlog.push_back(operation)
}

// Returns the operation that this reply answers, or none if it's a duplicate.
pub fn Client.accept(edit self, from: NodeId, reply: Reply) -> Operation? {
  claim (result is not none) == (reply.number == old @number and reply.number < @handed.size)
  claim @number == old @number + Int(result is not none)
  claim if result is some(operation) { operation == @handed[reply.number] }

  if reply.number != @number { return none }
  operation = try @backlog.pop_front()
  @number += 1
  @primary = from
  @waited = 0
  operation
}

// Returns the request if it's time to send it again, to every node.
pub fn Client.tick(edit self, may_repeat: Bool = true) -> Request? {
  claim if result is some(request) { @has_reached(request) }

  if @backlog.is_empty() { return none }
  @waited += 1
  if @waited < retry_ticks or not may_repeat { return none }
  @waited = 0
  @request()
}
