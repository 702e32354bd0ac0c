// Runs a cluster and its clients over the simulated network, and notes what happens.
import ./client { Client }
import ./cluster { Cluster }
import ./log { Contents }
import ./network { Cargo, Millis, Network }
import ./node { Output }
import ./protocol { NodeCount, NodeId, View, tick_millis }
import ./safety/closing { Entries }
import ./safety/counting { is_half_or_more }
import ./script { Command }
import ./service { Answer, Entry, Operation, Reply, Request, is_right }

// A wait for an answer lasts this many times the network's longest delay, within these limits.
const patience_delays = 40
const least_patience_millis = 5000
const most_patience_millis = 600_000

// A client that has no name is the script itself.
pub type Happening =
  | answered(client: Text?, operation: Operation, answer: Answer)
  | gave_up_waiting(Operation)
  | view_started(view: View, primary: NodeId)
  | crashed(NodeId)
  | restarted(NodeId)
  | recovered(id: NodeId, view: View, contents: Contents)

pub data Event { at: Millis, what: Happening }

// A reply that a client took, and all that the network had been given by then.
spec data Receipt { reply: Reply, given: [Cargo] }

pub type Simulation {
  pub readonly cluster: Cluster,
  network: Network,
  pub readonly is_on: List<Bool>,
  // A client's id is its place in these two.
  clients: List<Client> = [],
  names: List<Text?> = [],
  client_ids: Map<Text?, Size> = Map(),
  // The clients that are waiting for an answer. The others take no time, however many they are.
  waiting: Set<Size> = Set(),
  pub readonly now: Millis = 0,
  last_answer_at: Millis = 0,
  events: List<Event>,
  receipts: ProofOnly<List<Receipt>> = proof_only([]),
}
  claim every cargo: Cargo {
    if @network.carries(cargo) { is_genuine(cargo, @cluster) }
  }
  claim @is_on.size == @cluster.nodes.size
  // A node that's down remembers nothing, and has asked for nothing.
  claim every id in 0..@is_on.size { @is_on[id] or @cluster.is_just_wiped(id) }
  claim @names.size == @clients.size and every id, each in @clients { each.id == id }
  claim every name, id in @client_ids { id < @names.size and @names[id] == name }
  claim every id, name in @names { @client_ids.get(name) == id }
  claim every id: Size {
    @waiting.has(id) == (id < @clients.size and not @clients[id].backlog.is_empty())
  }
  // Only a line of the script gives a client something to ask.
  claim every method except [run, request] {
    every name: Text? { @handed_to(name) == (old self).handed_to(name) }
  }
  // A client sends only what the script handed it, and only once its earlier requests are answered.
  claim every cargo in @network.given {
    if cargo is :request(_, request) { is_reached(request, @clients) }
  }
  claim every entry in @cluster.submitted() { was_sent(entry, @network.given) }
  // No request is committed that no client sent.
  claim every entry in @cluster.committed() { was_sent(entry, @network.given) }
  claim every receipt in @receipts { is_right(receipt.reply, @cluster.committed()) }
  // Each answer is reported with the client and the operation that were committed.
  claim every event in @events {
    is_accurate(event.what, @receipts, @names, @cluster.committed())
  }
  // A request that's first sent after another was answered is never committed ahead of it.
  claim every receipt in @receipts { is_not_overtaken(receipt, @cluster.committed()) }
  // No lease runs out until its whole time has passed, since its take or renew was committed.
  claim @cluster.timeline().has_no_early_expiry(@cluster.committed(), @cluster.committed())
  claim @cluster.timeline().now == @now
  claim every time in @cluster.timeline().last_ticks { time <= @now - @now % tick_millis }
  // A stop is for good. safety/finality.stet says what follows from that.
  claim every method {
    if old @cluster.has_stopped { @cluster.has_stopped }
  }
  claim every method {
    every earlier: Entries {
      if (old @cluster).is_closed_after(earlier) { @cluster.is_closed_after(earlier) }
    }
  }

// All that the script has asked of this client, in order.
pub spec fn Simulation.handed_to(self, name: Text?) -> [Operation] {
  if @client_ids.get(name) is some(id) and id < @clients.size { @clients[id].handed } else { [] }
}

// These nodes have just been wiped, as have all that had been before.
spec fn Simulation.has_wiped(self, before: Simulation, ids: [NodeId]) -> Bool {
  @is_on.size == before.is_on.size
    and every id in ids { @cluster.is_just_wiped(id) }
    and every id in 0..@is_on.size {
      if before.cluster.is_just_wiped(id) { @cluster.is_just_wiped(id) }
    }
}

spec fn is_reached(request: Request, clients: [Client]) -> Bool {
  request.client < clients.size and clients[request.client].has_reached(request)
}

// Whether a client sent this entry, if it's a request.
spec fn was_sent(entry: Entry, given: [Cargo]) -> Bool {
  :request(request) = entry else return true
  any cargo in given { cargo is :request(_, sent) and sent == request }
}

spec fn is_accurate(
  what: Happening,
  receipts: [Receipt],
  names: [Text?],
  committed: [Entry],
) -> Bool {
  :answered(name, operation, answer) = what else return true
  any receipt in receipts {
    receipt.reply.answer == answer
      and receipt.reply.client < names.size
      and names[receipt.reply.client] == name
      and committed.get(receipt.reply.position) is some(:request(request))
      and request.operation == operation
  }
}

// The answered request, and all that are committed ahead of it, had been sent before the answer.
spec fn is_not_overtaken(receipt: Receipt, committed: [Entry]) -> Bool {
  receipt.reply.position < committed.size and every position in 0..=receipt.reply.position {
    was_sent(committed[position], receipt.given)
  }
}

spec fn is_genuine(cargo: Cargo, cluster: Cluster) -> Bool {
  match cargo {
    :packet(to, packet) => cluster.pending().has(packet) and packet.to.has(to)
    :reply(_, reply) => is_right(reply, cluster.committed())
    :request(_, _) => true
  }
}

pub fn Simulation.new(node_count: NodeCount, seed: Int) -> Simulation {
  claim every name: Text? { result.handed_to(name).is_empty() }

  Simulation {
    cluster: Cluster(node_count),
    network: Network(node_count, seed),
    is_on: List.filled(node_count, true),
    events: [Event { at: 0, what: :view_started(0, 0) }],
  }
}

// What has happened since the last call.
pub fn Simulation.take_events(edit self) -> List<Event> {
  claim result == old @events and @events.is_empty()

  replace(edit @events, [])
}

// Carries out a line of a script.
pub fn Simulation.run(edit self, command: Command) {
  // One line that leaves half of the nodes or more wiped, with those that were down, stops the
  // queue.
  claim every group: List<NodeId> {
    if command is :crash(ids) | :restart(ids)
        and is_half_or_more(group, @is_on.size)
        and every id in group { ids.has(id) or old @is_on.get(id) == false } {
      @cluster.has_lost(group)
    }
  } by {
    cluster.wiping_half_loses_it(@cluster, group)
  }

  claim if command is :status { @cluster.has_stopped == @cluster.has_lost_a_group() }
  claim every name: Text? {
    @handed_to(name)
      == if command is :request(asker, operation) and asker == name {
        (old self).handed_to(name) + [operation]
      } else {
        (old self).handed_to(name)
      }
  }

  match command {
    :request(name, operation) => {
      @request(name, operation)
      if name is none and not @wait_for(none) { @note(:gave_up_waiting(operation)) }
    }
    :crash(ids) => for at, id in ids {
      invariant @has_wiped(old self, ids[..at])

      @crash(id)
    }
    :restart(ids) => for at, id in ids {
      invariant @has_wiped(old self, ids[..at])

      @restart(id)
    }
    :partition(ids) => @network.partition(ids)
    :heal => @network.heal()
    :loss(percent) => @network.loss = percent
    :duplication(percent) => @network.duplication = percent
    :delay(delay) => @network.delay = delay
    :wait(millis) => @wait(millis)
    :status => @look_for_stop()  // The caller prints the status.
  }
}

// Hands a request to a client, which sends it once its earlier ones have been answered.
fn Simulation.request(edit self, name: Text?, take operation: Operation) {
  claim @handed_to(name) == (old self).handed_to(name) + [old operation]
  claim every other: Text? {
    other == name or @handed_to(other) == (old self).handed_to(other)
  }

  id = @client_ids.get(name) else @add_client(name)
  @clients[id].add(operation)
  if @waiting.add(id) { @send_request(id) }
}

fn Simulation.crash(edit self, id: NodeId) {
  claim @has_wiped(old self, [id])

  if not @is_on[id] { return }
  @cluster.wipe(id)
  @is_on[id] = false
  @note(:crashed(id))
}

// A node that's running crashes first.
fn Simulation.restart(edit self, id: NodeId) {
  claim @has_wiped(old self, [id])

  @crash(id)
  @is_on[id] = true
  @note(:restarted(id))
}

fn Simulation.wait(edit self, millis: Millis) {
  for _ in 0..millis { @advance() }
}

// Waits for all of a client's requests to be answered. Returns false if it ran out of patience.
fn Simulation.wait_for(edit self, name: Text?) -> Bool {
  id = @client_ids.get(name) else return true
  since = @now
  while not @clients[id].backlog.is_empty() {
    if @has_stalled(since) { return false }
    @advance()
  }

  true
}

// Waits until every request is answered and every running node has recovered, or patience runs out.
pub fn Simulation.settle(edit self) {
  claim @cluster.has_stopped == @cluster.has_lost_a_group()

  since = @now
  while @is_busy() and not @has_stalled(since) { @advance() }
  @look_for_stop()
}

fn Simulation.look_for_stop(edit self) {
  if not @cluster.has_majority() { @cluster.look_for_stop(@network.packets()) }
}

// The requests that haven't been answered, each with its client's name.
pub fn Simulation.unanswered(self) -> List<(Text?, Operation)> {
  var requests = List<(Text?, Operation)>()
  for id, each in @clients {
    for operation in each.backlog { requests.push((@names[id], operation)) }
  }

  requests
}

fn Simulation.has_stalled(self, since: Millis) -> Bool {
  patience =
    (patience_delays * @network.delay.most).clamp(least_patience_millis, most_patience_millis)
  @now - max(since, @last_answer_at) >= patience
}

fn Simulation.is_busy(self) -> Bool {
  not @waiting.is_empty()
    or @cluster.nodes.any(each => @is_on[each.id] and each.role is :recovering(_))
}

fn Simulation.add_client(edit self, name: Text?) -> Size {
  proved require not @client_ids.has(name)

  id = @clients.size
  @clients.push(Client(id))
  @names.push(name)
  @client_ids[name] = id
  id
}

fn Simulation.note(edit self, take what: Happening) {
  proved require is_accurate(what, @receipts, @names, @cluster.committed())

  @events.push(Event { at: @now, what })
}

// Lets one millisecond pass.
fn Simulation.advance(edit self) {
  @now += 1
  @cluster.pass_millisecond()
  if @now % tick_millis == 0 { @tick() }
  while @network.receive(@now) is some(cargo) { @arrive(cargo) }
}

fn Simulation.tick(edit self) {
  proved require @now % tick_millis == 0
  proved require every time in @cluster.timeline().last_ticks { time + tick_millis <= @now }

  gap = @network.repeat_gap()
  may_repeat = gap == 0 or @now % gap < tick_millis  // That's the first tick of each gap.
  for id in 0..@is_on.size {
    invariant every later in id..@is_on.size {
      @cluster.timeline().last_ticks[later] + tick_millis <= @now
    }

    if @is_on[id] { @send_output(id, @cluster.tick(id, may_repeat)) }
  }

  for client_id in @waiting.keys() {
    request = @clients[client_id].tick(may_repeat) else continue
    for to in 0..@is_on.size { @network.send(@now, :request(to, request)) }
  }
}

fn Simulation.arrive(edit self, cargo: Cargo) {
  proved require @network.given.has(cargo) and is_genuine(cargo, @cluster)

  match cargo {
    :request(to, request) => if @is_on[to] { @send_output(to, @cluster.submit(to, request)) }
    :reply(from, reply) => @receive_reply(from, reply)
    :packet(to, packet) => if @is_on[to] {
      was_recovering = @cluster.nodes[to].role is :recovering(_)
      was_electing = @cluster.nodes[to].role is :electing(_, _)
      @send_output(to, @cluster.deliver(to, packet))

      receiver = @cluster.nodes[to]
      if was_electing and receiver.role is :primary(_) {
        @note(:view_started(receiver.view, to))
      } else if was_recovering and receiver.role is :backup {
        @note(:recovered(to, receiver.view, receiver.log.contents()))
      }
    }
  }
}

fn Simulation.receive_reply(edit self, from: NodeId, reply: Reply) {
  // No client is ever told anything but what a single queue would have told it.
  proved require is_right(reply, @cluster.committed())
  claim @receipts == old @receipts
    or @receipts == old @receipts + [Receipt { reply, given: old @network.given }]

  operation = @clients[reply.client].accept(from, reply) else return
  @receipts = proof_only(@receipts + [Receipt { reply, given: @network.given }])
  if @clients[reply.client].backlog.is_empty() { @waiting.swap_remove(reply.client) }
  @last_answer_at = @now
  @note(:answered(@names[reply.client], operation, reply.answer))
  @send_request(reply.client)
}

fn Simulation.send_request(edit self, client_id: Size) {
  request = @clients[client_id].request() else return
  @network.send(@now, :request(@clients[client_id].primary, request))
}

fn Simulation.send_output(edit self, from: NodeId, take output: Output) {
  proved require @cluster.stands_by(output)

  for reply in output.replies { @network.send(@now, :reply(from, reply)) }
  packet = Frozen.of(take output.packet else return)
  for to in packet.to { @network.send(@now, :packet(to, packet)) }
}
