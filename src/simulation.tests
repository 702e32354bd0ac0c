// Runs whole simulations, most of them random. The helpers come first, and then the tests, by
// subject.
import random
import ./model { Model }
import ./network { Delay, Percent }
import ./node { Node }
import ./queue { Lease }
import ./samples { pushing }
import ./service { Term }

// --- Watching a run

fn answers(edit simulation: Simulation) -> List<(Text?, Operation, Answer)> {
  var found = List<(Text?, Operation, Answer)>()
  for event in simulation.take_events() {
    if event.what is :answered(name, operation, answer) { found.push((name, operation, answer)) }
  }

  found
}

// A request as its client saw it. It was first sent when `sent_after` answers had been given.
data Call { name: Text?, operation: Operation, answer: Answer, sent_after: Size }

// Plays commands, and keeps what a reader of the script and its report would know.
type Onlooker {
  simulation: Simulation,
  // What each client has been handed, with how many answers had been given by then.
  waiting: Map<Text?, Deque<(Operation, Size)>> = Map(),
  // These are in the order of their answers.
  calls: List<Call> = [],
  // When each entry was first committed, and when each life of each node first knew that. Only
  // `watch` keeps these up.
  commit_times: List<Millis> = [],
  known_times: Map<(NodeId, Size), List<Millis>> = Map(),
}

fn Onlooker.run(edit self, command: Command) {
  if command is :request(name, operation) {
    @waiting.get_or_insert(name, Deque()).push_back((operation, @calls.size))
  }

  @simulation.run(command)
  @read_answers()
}

fn Onlooker.settle(edit self) {
  @simulation.settle()
  @read_answers()
}

fn Onlooker.read_answers(edit self) {
  for (name, operation, answer) in answers(edit @simulation) {
    (asked, handed_after) =
      @waiting.get_or_insert(name, Deque()).pop_front() else panic("nobody asked for this answer")
    expect operation == asked
    previous = @calls.find_last_where(call => call.name == name) else -1
    @calls.push(Call { name, operation, answer, sent_after: max(handed_after, previous + 1) })
  }
}

fn Onlooker.watch(edit self, millis: Millis) {
  for _ in 0..millis {
    were_primary = @simulation.cluster.nodes.map(each => each.role is :primary(_))
    @run(:wait(1))
    now = @simulation.now
    for each in @simulation.cluster.nodes {
      while @commit_times.size < each.log.committed() { @commit_times.push(now) }
      edit known = @known_times.get_or_insert((each.id, each.nonce), [])
      known.grow_to(each.log.committed(), now)
      if now % tick_millis == 0 and were_primary[each.id] { expect_no_late_lease(each, known, now) }
    }
  }
}

// `primary` has just ticked. Expects that it has logged an expiry for each lease that it has known
// of for its whole term, and for the two ticks that counting may lose.
fn expect_no_late_lease(primary: Node, known_times: [Millis], now: Millis) {
  for since, known_at in known_times {
    :request(request) = primary.log.entries[since] else continue
    :take(term) | :renew(term) = request.operation else continue
    lease = Lease { client: request.client, since }
    if primary.log.service.queue.has_lease(lease) and now >= known_at + term + 2 * tick_millis {
      expect primary.log.entries.has(:expiry(lease))
    }
  }
}

// Expects that one queue could have given all the answers, running each request once, between its
// sending and its answer, and letting no lease run out early. The longest log only suggests the
// order. Returns that queue.
fn Onlooker.expect_one_queue(self) -> Model {
  best = @simulation.cluster.nodes.max_by(each => each.log.committed()) else panic("it has a node")
  var model = Model {}, left = List<Size>.filled_by(@calls.size, at => at)
  var latest_grants = Map<Size, (Size, Term)>()
  for position, entry in best.log.entries[..best.log.committed()] {
    match entry {
      :request(request) => {
        name = @simulation.names[request.client]
        next = left.find_where(at => @calls[at].name == name) else panic("nobody sent this")
        call = @calls[left.remove(next)]
        expect left.all(at => at >= call.sent_after)
        expect request.operation == call.operation
        expect model.run(request.client, call.operation) == call.answer
        if call.operation is :take(term) | :renew(term) and call.answer is :leased(_) | :ok {
          latest_grants[request.client] = (position, term)
        }
      }
      :expiry(lease) => {
        (since, term) = latest_grants[lease.client]
        if since != lease.since { continue }
        expect @commit_times[position] >= @commit_times[since] + term
        model.run_out(lease.client)
      }
    }
  }

  expect left.is_empty()
  model
}

fn Onlooker.would_lose_majority(self, command: Command) -> Bool {
  :crash([id]) | :restart([id]) = command else return false
  nodes = @simulation.cluster.nodes
  2 * nodes.count(each => each.id != id and each.role is not :recovering(_)) <= nodes.size
}

// A bare majority that remembers and can talk is enough to answer everything.
fn Onlooker.keep_bare_majority(edit self, edit rng: random.Rng) {
  nodes = @simulation.cluster.nodes
  remembering = nodes.filter(each => each.role is not :recovering(_)).map(each => each.id)
  @run(:partition(rng.sample(remembering, nodes.size / 2 + 1)))
}

fn expect_prompt_answer(edit simulation: Simulation) {
  since = simulation.now
  simulation.request(none, :pop)
  expect simulation.wait_for(none) and simulation.now - since <= 1000
}

// The primary of the latest view that any node is in, if that view is running.
fn Simulation.serving(self) -> (NodeId, View)? {
  view = @cluster.nodes.map(each => each.view).max() else panic("it has a node")
  id = view % @cluster.nodes.size
  if @cluster.nodes[id].role is :primary(_) and @cluster.nodes[id].view == view {
    (id, view)
  } else {
    none
  }
}

// Waits until one primary has served for 10 s, and returns it.
fn Simulation.serve_ten_seconds(edit self) -> NodeId {
  var since = @now, last = @serving()
  while @now < since + 10_000 {
    @wait(1)
    if @serving() is none or @serving() != last { since = @now }
    last = @serving()
  }

  last?.0 else panic("it has served")
}

// --- Choosing commands at random

type Few = Int where 0 <= it <= 2
type Step = push(Few) | pop | restart(u8) | wait(u8)

fn some_nodes(edit rng: random.Rng, node_count: NodeCount, count: Size) -> List<NodeId> {
  rng.sample(List<NodeId>.filled_by(node_count, id => id), count)
}

// Each item has its own name, and there are only two priorities, so that most pops break a tie.
fn any_command(edit rng: random.Rng, node_count: NodeCount, line: Size) -> Command {
  client = "client {rng.below(4)}"
  match rng.below(16) {
    0..=2 => :request(client, pushing("{line}", priority: rng.below(2)))
    3 | 4 => :request(client, :pop)
    5 => :crash([rng.below(node_count)])
    6 | 7 => :restart([rng.below(node_count)])
    8 => :partition(some_nodes(edit rng, node_count, rng.between(1, node_count)))
    9 => :heal
    10 => :loss(rng.below(40))
    11 => :delay(Delay { least: 0, most: rng.below(60) })
    else => :wait(rng.below(if rng.chance(0.5) { 20 } else { 300 }))
  }
}

fn worker_command(edit rng: random.Rng, node_count: NodeCount, line: Size) -> Command {
  client = "client {rng.below(4)}"
  term = Term(rng.between(1, if rng.chance(0.3) { 20 } else { 400 }))
  match rng.below(20) {
    0..=3 => :request(client, :take(term))
    4 | 5 => :request(client, :renew(term))
    6 => :request(client, if rng.chance(0.5) { :done } else { :release })
    else => any_command(edit rng, node_count, line)
  }
}

// Items share a few names, so that a cancel often meets several, some of them leased.
fn canceling_command(edit rng: random.Rng, node_count: NodeCount, line: Size) -> Command {
  client = "client {rng.below(4)}"
  name = "job {rng.below(3)}"
  match rng.below(20) {
    0..=2 => :request(client, pushing(name, priority: rng.below(2)))
    3 | 4 => :request(client, :cancel(Frozen.of(name)))
    else => worker_command(edit rng, node_count, line)
  }
}

// Nodes restart within a few milliseconds of each other, so that crashes fall inside recoveries.
fn hasty_command(edit rng: random.Rng, node_count: NodeCount, line: Size) -> Command {
  match rng.below(4) {
    0 => :restart([rng.below(node_count)])
    1 => any_command(edit rng, node_count, line)
    else => :wait(rng.below(40))
  }
}

// The primary is always among them. The longer the run of nodes after it, the harder it is.
fn any_minority(edit rng: random.Rng, node_count: NodeCount, primary: NodeId) -> List<NodeId> {
  size = (node_count - 1) / 2
  var in_line = List<NodeId>.filled_by(node_count, step => (primary + step) % node_count)
  rng.shuffle(edit in_line[rng.between(1, size)..])
  copy in_line[..size]
}

fn minority_failure(edit rng: random.Rng, node_count: NodeCount, primary: NodeId) -> Command {
  failing = any_minority(edit rng, node_count, primary)
  match rng.below(3) {
    0 => :crash(failing)
    1 => :restart(failing)
    else => :partition(failing)
  }
}

// With the longer delays, a dead primary's heartbeats go on arriving long after the spell.
fn bad_spell(edit rng: random.Rng) -> List<Command> {
  most = [1, 300, 2000, 15_000][rng.below(4)]
  [
    :loss([0, 10, 60, 90, 99][rng.below(5)]),
    :delay(Delay { least: if rng.chance(0.7) { most } else { 1 }, most }),
    :wait(rng.between(10_000, 400_000)),
  ]
}

// --- The cluster is one queue

test "to one client, a cluster whose nodes keep restarting is one queue" (
  steps: List<Step>,
  seed: Int,
  has_five: Bool,
) {
  node_count = if has_five { 5 } else { 3 }
  var simulation = Simulation(node_count, seed), model = Model {}
  var expected = List<(Text?, Operation, Answer)>()
  for number, step in steps {
    operation: Operation = match step {
      :push(priority) => pushing("{number}", priority)
      :pop => :pop
      :restart(id) => {
        if 2 * (simulation.cluster.remembering() - 1) <= node_count { simulation.settle() }
        simulation.restart(Int(id) % node_count)
        continue
      }
      :wait(millis) => {
        simulation.wait(millis)
        continue
      }
    }

    simulation.request(none, operation)
    expected.push((none, operation, model.run(0, operation)))
  }

  simulation.settle()
  expect answers(edit simulation) == expected
  expect simulation.cluster.remembering() == node_count
}

test "clients that pop at the same time get each item once, as primaries crash under them" {
  var simulation = Simulation(3, seed: each(0..20))
  for number in 0..20 { simulation.request(none, pushing("{number}")) }

  expect simulation.wait_for(none)
  _ = simulation.take_events()

  for number in 0..24 { simulation.request("client {number % 4}", :pop) }
  for id in 0..3 {
    simulation.wait(25)
    simulation.restart(id)
    while simulation.cluster.remembering() < 3 { simulation.wait(1) }
  }

  simulation.settle()
  all = answers(edit simulation)
  names =
    all.filter_map(((_, _, answer)) => if answer is :popped(item) { copy item.name } else { none })
  expect all.size == 24
  expect names.sorted() == List<Text>.filled_by(20, number => "{number}").sorted()
}

test "to several clients, a cluster that's split and restarted is one queue, in real time" {
  set_time_limit(120s)
  node_count = each(3..=5)
  for seed in 0..20 {
    var rng = random.new(seed), onlooker = Onlooker { simulation: Simulation(node_count, seed) }
    for line in 0..150 {
      command = any_command(edit rng, node_count, line)
      if not onlooker.would_lose_majority(command) { onlooker.run(command) }
    }

    onlooker.keep_bare_majority(edit rng)
    onlooker.settle()
    expect onlooker.waiting.all((_, operations) => operations.is_empty())
    _ = onlooker.expect_one_queue()
  }
}

// --- Leases and cancels

test "whatever fails, workers see one queue, no lease is cut short, and every item comes back" {
  set_time_limit(120s)
  node_count = each(1, 3, 4, 5)
  has_cancels = each(false, true)
  var second_attempts = 0, large_cancels = 0
  for seed in 0..20 {
    var rng = random.new(seed), onlooker = Onlooker { simulation: Simulation(node_count, seed) }
    for line in 0..200 {
      command = if has_cancels {
        canceling_command(edit rng, node_count, line)
      } else {
        worker_command(edit rng, node_count, line)
      }

      if command is :wait(millis) {
        onlooker.watch(millis)
      } else if not onlooker.would_lose_majority(command) {
        onlooker.run(command)
      }
    }

    onlooker.keep_bare_majority(edit rng)
    onlooker.run(:loss(10))
    onlooker.run(:delay(Delay { least: 1, most: 10 }))
    onlooker.watch(10_000)
    expect onlooker.waiting.all((_, operations) => operations.is_empty())
    expect onlooker.expect_one_queue().items.all(each => each.holder is none)
    second_attempts += onlooker.calls.count(
      call => call.answer is :leased(grant) and grant.attempt == 2
    )
    large_cancels += onlooker.calls.count(call => call.answer is :removed(count) and count > 1)
  }

  expect second_attempts > 0 and (large_cancels > 0) == has_cancels
}

test "however often the view changes, a silent worker's item is back soon after its time" {
  set_time_limit(120s)
  node_count = each(2, 3, 5)
  for seed in 0..10 {
    var rng = random.new(seed), onlooker = Onlooker { simulation: Simulation(node_count, seed) }
    term = Term(rng.between(2000, 5000))
    onlooker.run(:request("ann", pushing("a")))
    onlooker.run(:request("ann", :take(if rng.chance(0.5) { term } else { 60_000 })))
    onlooker.run(:request("ann", :renew(term)))
    onlooker.watch(500)

    // No view lasts as long as the lease.
    onlooker.run(:loss(rng.below(30)))
    while onlooker.simulation.now < term + 2000 {
      onlooker.run(:partition([onlooker.simulation.cluster.nodes[0].view % node_count]))
      onlooker.watch(rng.between(150, 300))
      onlooker.run(:heal)
      onlooker.watch(rng.between(100, 500))
    }

    onlooker.run(:request("bob", :pop))
    onlooker.watch(1000)
    expect onlooker.calls.last()?.answer is some(:popped(_))
    expect onlooker.expect_one_queue().items.is_empty()
  }
}

test "on a perfect network, every node frees an item within 50 ms of its time, and none before" {
  var simulation = Simulation(each(1, 2, 3, 5), seed: 1)
  term = Term(each(1, 9, 10, 11, 97, 1000))
  for command in [Command.loss(0), :delay(Delay { least: 1, most: 1 }), :wait(each(0..10))] {
    simulation.run(command)
  }

  simulation.run(:request(none, pushing("a")))
  simulation.request("ann", :take(term))
  while simulation.cluster.nodes[0].log.contents().leased == 0 { simulation.wait(1) }

  simulation.wait(term - 1)
  expect simulation.cluster.nodes.all(each => each.log.size() == 2)
  simulation.wait(1 + 50)
  free = Contents { items: 1, leased: 0, pending: 0 }
  expect simulation.cluster.nodes.all(each => each.log.contents() == free)
}

// --- Stopping

test "once it says that the queue has stopped, it always does, and answers nothing new" {
  set_time_limit(120s)
  node_count = each(3..=5)
  var close_calls = 0
  for seed in 0..150 {
    var rng = random.new(seed), onlooker = Onlooker { simulation: Simulation(node_count, seed) }
    var was_in_doubt = false
    for line in 0..200 {
      onlooker.run(hasty_command(edit rng, node_count, line))
      onlooker.run(:status)
      if onlooker.simulation.cluster.has_stopped { break }
      is_in_doubt = not onlooker.simulation.cluster.has_majority()
      if was_in_doubt and not is_in_doubt { close_calls += 1 }
      was_in_doubt = is_in_doubt
    }

    expect onlooker.simulation.cluster.has_stopped
    var simulation = take onlooker.simulation
    down = List<NodeId>.filled_by(node_count, id => id).filter(id => not simulation.is_on[id])
    for command in [Command.heal, :loss(0), :restart(down), :request("late", :pop)] {
      simulation.run(command)
    }

    for _ in 0..20 {
      simulation.run(:wait(25))
      simulation.run(:status)
      expect simulation.cluster.has_stopped and not simulation.cluster.has_majority()
    }

    expect simulation.unanswered().has(("late", :pop))
  }

  expect close_calls > 0  // Some of the runs did come back from having no majority.
}

// --- Failovers

test "whichever minority fails, the rest answer within a second" {
  set_time_limit(120s)
  node_count = each(3, 4, 5, 8, 15, 40)
  for seed in 0..20 {
    var rng = random.new(seed), simulation = Simulation(node_count, seed)
    simulation.run(minority_failure(edit rng, node_count, primary: 0))
    expect_prompt_answer(edit simulation)
  }
}

test "however many minorities have failed before, the rest answer within a second" {
  set_time_limit(120s)
  node_count = each(3, 4, 5, 8)
  for seed in 0..5 {
    var rng = random.new(seed), simulation = Simulation(node_count, seed), primary: NodeId = 0
    for _ in 0..40 {
      // A restart would have a node forget its past, so those that fail come back as they were.
      simulation.run(:partition(any_minority(edit rng, node_count, primary)))
      expect_prompt_answer(edit simulation)
      primary = simulation.clients[0].primary
      simulation.run(:heal)
      simulation.wait(rng.below(100))
    }
  }
}

test "whatever came before, 10 s of calm bring a failover back within a second" {
  set_time_limit(120s)
  node_count = each(3, 4, 5)
  for seed in 0..20 {
    var rng = random.new(seed), simulation = Simulation(node_count, seed)
    for command in bad_spell(edit rng) + [:loss(0), :delay(Delay { least: 1, most: 1 })] {
      simulation.run(command)
    }

    primary = simulation.serve_ten_seconds()
    if rng.chance(0.3) {
      // No backup remembers the calm.
      for step in 1..node_count {
        simulation.restart((primary + step) % node_count)
        simulation.settle()
      }
    }

    simulation.run(minority_failure(edit rng, node_count, primary))
    expect_prompt_answer(edit simulation)
  }
}

test "a network that stays bad still gets its answers, before and after a failover" {
  set_time_limit(120s)
  (loss, least, most) = each((80, 1, 10), (0, 12_000, 12_000), (10, 1, 12_000), (50, 500, 2000))
  for seed in 0..3 {
    var simulation = Simulation(3 + seed, seed)
    simulation.run(:loss(Percent(loss)))
    simulation.run(:delay(Delay { least: Millis(least), most: Millis(most) }))
    for is_failover in [false, true] {
      if is_failover { simulation.crash(simulation.clients[0].primary) }
      simulation.request(none, :pop)
      expect simulation.wait_for(none)
    }
  }
}

// --- Waiting for an answer

test "a node that's down stays silent, and a request waits for a majority" {
  var simulation = Simulation(3, seed: 1)
  simulation.crash(2)
  simulation.wait(1000)
  expect simulation.cluster.remembering() == 2

  simulation.crash(1)
  simulation.request(none, :pop)
  expect not simulation.wait_for(none)
  expect simulation.now == 1000 + 5000
  expect simulation.unanswered() == [(none, :pop)]
}

test "at any delay up to 15 s, the run doesn't give up on a healthy queue" {
  set_time_limit(120s)
  node_count = each(1, 3, 5)
  for seed in 0..15 {
    var rng = random.new(seed), simulation = Simulation(node_count, seed)
    most = Millis(rng.between(1, if rng.chance(0.5) { 1000 } else { 15_000 }))
    simulation.run(:delay(Delay { least: if rng.chance(0.5) { most } else { 1 }, most }))
    simulation.run(:request(none, :pop))
    expect simulation.unanswered().is_empty()

    // Each answer starts the wait again, however many there are.
    for _ in 0..20 { simulation.run(:request("ann", :pop)) }
    simulation.settle()
    expect simulation.unanswered().is_empty()
  }
}
