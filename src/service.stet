// What a node does with committed requests: it runs each on the queue, once.
import ./queue { Item, Job, Queue, next_position }

pub type Operation = push(Item) | pop
pub type Answer = pushed | popped(Item) | empty

// A client numbers its requests in rising order, and waits for each answer before it asks again.
pub data Request { client: Size, number: Size, operation: Operation }

// `position` is how many requests were committed before this one.
pub data Reply { client: Size, number: Size, position: Size, answer: Answer }

// Whether the client has already had this request run, or a later one.
pub spec fn is_repeat(earlier: [Request], request: Request) -> Bool {
  any other in earlier {
    other.client == request.client and other.number >= request.number
  }
}

// The items that these requests leave in the queue, oldest first. A repeat changes nothing.
pub spec fn jobs_after(history: [Request]) -> [Job] {
  request = history.last() else return []
  earlier = history[..history.size - 1]
  jobs = jobs_after(earlier)
  if is_repeat(earlier, request) { return jobs }
  match request.operation {
    :push(item) => jobs + [Job { item, attempts: 0, lease: none }]
    :pop => if next_position(jobs) is some(at) { jobs.without(at) } else { jobs }
  }
}

pub spec fn is_answer(jobs: [Job], operation: Operation, answer: Answer) -> Bool {
  match answer {
    :pushed => operation is :push(_)
    :empty => operation is :pop and jobs.is_empty()
    :popped(item) => operation is :pop and next_position(jobs) is some(at) and item == jobs[at].item
  }
}

// Whether this is what a single queue would reply, if it ran `history` in order.
pub spec fn is_right(reply: Reply, history: [Request]) -> Bool {
  request = history.get(reply.position) else return false
  earlier = history[..reply.position]
  request.client == reply.client
    and request.number == reply.number
    and not is_repeat(earlier, request)
    and is_answer(jobs_after(earlier), request.operation, reply.answer)
}

pub proof fn stays_right(reply: Reply, history: [Request], longer: [Request]) {
  require is_right(reply, history), history.is_prefix_of(longer)

  about is_right(reply, history), is_right(reply, longer)
  claim is_right(reply, longer)
}

pub type Service {
  pub readonly queue: Queue,
  // Each client's last reply, to send again if it was lost.
  latest: Map<Size, Reply>,
  // How many requests have been run.
  pub readonly size: Size,
  pub readonly history: ProofOnly<List<Request>>,
}
  claim @size == @history.size
  claim @queue.jobs() == jobs_after(@history)
  claim every client, reply in @latest { reply.client == client and is_right(reply, @history) }
  claim every request in @history {
    @latest.get(request.client) is some(reply) and reply.number >= request.number
  }

pub fn Service.new() -> Service {
  claim result.history.is_empty()

  Service { queue: Queue.new(), latest: Map(), size: 0, history: proof_only([]) }
}

// The reply to this request, or to a later one from its client, if either has been run.
pub fn Service.past_reply(self, request: Request) -> Reply? {
  claim (result is not none) == is_repeat(@history, request)
  claim if result is some(reply) { is_right(reply, @history) }

  reply = try @latest.get(request.client)
  if reply.number >= request.number { reply } else { none }
}

// Runs the next committed request. Returns none for a repeat.
pub fn Service.run(edit self, request: Request) -> Reply? {
  claim @history == old @history + [request]
  claim (result is none) == is_repeat(old @history, request)
  claim if result is some(reply) { reply.position == old @size and is_right(reply, @history) }

  spec earlier = @history
  is_new = @past_reply(request) is none
  position = @size
  @size += 1
  @history = proof_only(earlier + [request])

  if not is_new { return none }

  answer = perform(edit @queue, request.operation)
  reply = Reply { client: request.client, number: request.number, position, answer }
  @latest[request.client] = reply
  reply
}

fn perform(edit items: Queue, operation: Operation) -> Answer {
  match operation {
    :push(item) => {
      items.push(item)
      :pushed
    }
    :pop => if items.pop() is some(item) { :popped(item) } else { :empty }
  }
}
