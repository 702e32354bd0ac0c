// What a node does with committed entries: it runs each on the queue, and a request only once.
import ./queue { Hold, Item, Job, Lease, Queue, held_position, is_canceled_by, next_position }

// How long a lease is to last, in milliseconds.
pub type Term = Size where it >= 1

// Requests and answers are sent again and again, and a slow network holds every copy. So whatever
// has a name is Frozen, and the copies share it.
pub type Operation =
  | push(Frozen<Item>)
  | pop
  | take(Term)
  | done
  | release
  | renew(Term)
  | cancel(name: Frozen<Text>)

// What a take is given.
pub data Grant { item: Item, attempt: Size }

pub type Answer =
  | pushed
  | popped(Frozen<Item>)
  | leased(Frozen<Grant>)
  | empty
  | none_free(leased: Size)
  | already_holding(Frozen<Item>)
  // These two answer a done, a release or a renew.
  | ok
  | no_lease
  | removed(count: Size)

// A client numbers its requests in rising order, and waits for each answer before it asks again.
pub data Request { client: Size, number: Size, operation: Operation }

// What a log holds. An expiry is a primary's word that a lease's time is up.
pub type Entry = request(Frozen<Request>) | expiry(Lease)

// Every log and packet that has the entry shares this one copy of the request.
pub fn Entry.of(take request: Request) -> Entry { :request(Frozen.of(request)) }

// `position` is how many entries were committed before this one.
pub data Reply { client: Size, number: Size, position: Size, answer: Answer }

// Whether the client has already had this request run, or a later one.
pub spec fn is_repeat(earlier: [Entry], request: Request) -> Bool {
  any entry in earlier {
    entry is :request(other) and other.client == request.client and other.number >= request.number
  }
}

// The items that these entries leave in the queue, oldest first. A repeat changes nothing.
pub spec fn jobs_after(history: [Entry]) -> [Job] {
  entry = history.last() else return []
  earlier = history[..history.size - 1]
  jobs = jobs_after(earlier)
  match entry {
    :request(request) => if is_repeat(earlier, request) {
      jobs
    } else {
      after_request(jobs, request, earlier.size)
    }
    :expiry(lease) => after_expiry(jobs, lease)
  }
}

// An expiry frees nothing if the lease has been renewed or ended since the primary logged it.
pub spec fn after_expiry(jobs: [Job], lease: Lease) -> [Job] {
  at = held_position(jobs, lease.client) else return jobs
  if jobs[at].lease == lease.hold() { queue.with_lease(jobs, at, none) } else { jobs }
}

// What a request does to the items, if it's committed at this position.
pub spec fn after_request(jobs: [Job], request: Request, position: Int) -> [Job] {
  next = next_position(jobs)
  held = held_position(jobs, request.client)
  lease = Hold { client: request.client, since: position }
  match request.operation {
    :push(item) => jobs + [Job { item, attempts: 0, lease: none }]
    :pop => if next is some(at) { jobs.without(at) } else { jobs }
    :take(_) => if held is none and next is some(at) {
      queue.with_attempt(jobs, at, lease)
    } else {
      jobs
    }
    :done => if held is some(at) { jobs.without(at) } else { jobs }
    :release => if held is some(at) { queue.with_lease(jobs, at, none) } else { jobs }
    :renew(_) => if held is some(at) { queue.with_lease(jobs, at, lease) } else { jobs }
    :cancel(name) => jobs.filter(job => not is_canceled_by(job, name))
  }
}

pub spec fn is_answer(jobs: [Job], request: Request, answer: Answer) -> Bool {
  operation = request.operation
  next = next_position(jobs)
  held = held_position(jobs, request.client)
  wants_item = operation is :pop or (operation is :take(_) and held is none)
  match answer {
    :pushed => operation is :push(_)
    :popped(item) => operation is :pop and next is some(at) and item == jobs[at].item
    :leased(grant) => operation is :take(_)
      and held is none
      and next is some(at)
      and grant.item == jobs[at].item
      and grant.attempt == jobs[at].attempts + 1
    :empty => wants_item and jobs.is_empty()
    :none_free(leased) => wants_item and next is none and leased == jobs.size > 0
    :already_holding(item) => operation is :take(_) and held is some(at) and item == jobs[at].item
    :ok => operation is :done | :release | :renew(_) and held is not none
    :no_lease => operation is :done | :release | :renew(_) and held is none
    :removed(count) =>
      operation is :cancel(name) and count == jobs.count(job => is_canceled_by(job, name))
  }
}

// Whether this is what a single queue would reply, if it ran `history` in order.
pub spec fn is_right(reply: Reply, history: [Entry]) -> Bool {
  some(:request(request)) = history.get(reply.position) else return false
  earlier = history[..reply.position]
  request.client == reply.client
    and request.number == reply.number
    and not is_repeat(earlier, request)
    and is_answer(jobs_after(earlier), request, reply.answer)
}

pub proof fn stays_right(reply: Reply, history: [Entry], longer: [Entry]) {
  require is_right(reply, history), history.is_prefix_of(longer)

  about is_right(reply, history), is_right(reply, longer)
  claim is_right(reply, longer)
}

pub type Service {
  pub readonly queue: Queue,
  // Each client's last reply, to send again if it was lost.
  latest: Map<Size, Reply>,
  // How many entries have been run.
  pub readonly size: Size,
  pub readonly history: ProofOnly<List<Entry>>,
}
  claim @size == @history.size
  claim @queue.jobs() == jobs_after(@history)
  claim every client, reply in @latest { reply.client == client and is_right(reply, @history) }
  claim every entry in @history {
    if entry is :request(request) {
      @latest.get(request.client) is some(reply) and reply.number >= request.number
    }
  }

pub fn Service.new() -> Service {
  claim result.history.is_empty()

  Service { queue: Queue.new(), latest: Map(), size: 0, history: proof_only([]) }
}

// The reply to this request, or to a later one from its client, if either has been run.
pub fn Service.past_reply(self, request: Request) -> Reply? {
  claim (result is not none) == is_repeat(@history, request)
  claim if result is some(reply) { is_right(reply, @history) }
  claim never allocates  // So its copies, of which a slow network holds many, share any name.

  reply = try @latest.get(request.client)
  if reply.number >= request.number { reply } else { none }
}

// Runs the next committed request. Returns none for a repeat.
pub fn Service.run(edit self, request: Request) -> Reply? {
  claim @history == old @history + [Entry.of(request)]
  claim (result is none) == is_repeat(old @history, request)
  claim if result is some(reply) { reply.position == old @size and is_right(reply, @history) }

  spec earlier = @history
  is_new = @past_reply(request) is none
  position = @size
  @size += 1
  @history = proof_only(earlier + [Entry.of(request)])

  if not is_new { return none }

  answer = perform(edit @queue, request, position)
  reply = Reply { client: request.client, number: request.number, position, answer }
  @latest[request.client] = reply
  reply
}

// Runs the next committed entry, which is this lease's expiry.
pub fn Service.expire(edit self, lease: Lease) {
  claim @history == old @history + [Entry.expiry(lease)]

  if @queue.has_lease(lease) { _ = @queue.release(lease.client) }
  @size += 1
  @history = proof_only(@history + [Entry.expiry(lease)])
}

fn perform(edit items: Queue, request: Request, position: Size) -> Answer {
  claim items.jobs() == after_request((old items).jobs(), request, position)
  claim is_answer((old items).jobs(), request, result)

  client = request.client
  lease = Lease { client, since: position }
  match request.operation {
    :push(item) => {
      items.push(item)
      :pushed
    }
    :pop => if items.pop() is some(item) {
      :popped(Frozen.of(item))
    } else {
      nothing_to_give(items)
    }
    :take(_) => {
      if items.held_by(client) is some(item) { return :already_holding(Frozen.of(item)) }
      (item, attempt) = items.lend(lease) else return nothing_to_give(items)
      :leased(Frozen.of(Grant { item, attempt }))
    }
    :done => if items.finish(client) { :ok } else { :no_lease }
    :release => if items.release(client) { :ok } else { :no_lease }
    :renew(_) => if items.renew(lease) { :ok } else { :no_lease }
    :cancel(name) => :removed(items.cancel(name))
  }
}

// The answer when no item is free.
fn nothing_to_give(items: Queue) -> Answer {
  if items.size() == 0 { :empty } else { :none_free(items.size()) }
}
