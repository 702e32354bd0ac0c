// The rules that each node follows. A node has no clock and no network: it's told of a request, a
// packet or a tick, and returns what to send.
import ./alarms { Alarms }
import ./excerpt { Excerpt }
import ./heartbeats { BeatFilter, EchoWatch }
import ./log { Log }
import ./patience { Patience }
import ./protocol { Beat, Message, NodeCount, NodeId, Nonce, Packet, Roll, Snapshot, View, Vote }
import ./protocol { is_majority, primary_of }
import ./safety/steps
import ./service { Entry, Reply, Request }

part ticking, view_change, recovery

pub type Role =
  // `held` has how much of this view's log each node has acknowledged.
  | primary(held: List<Size>)
  | backup
  // It has left the earlier views, and this one hasn't started as far as it knows.
  | changing(joined: Roll)
  // It's the primary of a view that hasn't started, and has called on `roll` to vote.
  | electing(roll: Roll, votes: List<Vote?>)
  // It has restarted. `reports` has each peer's response to its request, if one has come.
  | recovering(reports: List<Report?>)

pub type Node {
  pub readonly id: NodeId,
  pub readonly node_count: NodeCount,
  pub readonly nonce: Nonce,
  pub readonly view: View,
  // The view that the log is from.
  pub readonly last_normal: View,
  pub readonly role: Role,
  pub readonly log: Log,
  pub readonly alarms: Alarms = Alarms.new(),
  // Only progress depends on the rest.
  patience: Patience = Patience.new(),
  echo_watch: EchoWatch = EchoWatch.new(),
  beat_filter: BeatFilter = BeatFilter.new(),
  // Whether it has asked for missing entries since its last tick in a running view.
  has_asked: Bool = false,
}
  claim @id < @node_count
  claim if @role is :changing(joined) { joined.size == @node_count and joined[@id] == @nonce }

pub spec fn Node.committed(self) -> Size { @log.service.size }

pub spec fn Node.is_primary_of(self, view: View) -> Bool { view % @node_count == @id }

pub spec fn Node.is_recovering(self) -> Bool { @role is :recovering(_) }

// What a node sends in one step: to other nodes, and to clients.
pub data Output { packet: Packet? = none, replies: List<Reply> = [] }

// Whether it holds nothing that could count toward a majority, or that a client could see.
pub spec fn Output.only_asks_to_recover(self) -> Bool {
  @replies.is_empty() and if @packet is some(packet) { packet.message is :recovery(_) }
}

pub spec fn Node.is_founder(self, id: NodeId, node_count: NodeCount) -> Bool {
  @id == id
    and @node_count == node_count
    and @nonce == 0
    and @view == 0
    and @last_normal == 0
    and @log.entries.is_empty()
    and @alarms.is_blank()
    and if id == 0 {
      @role is :primary(held) and held.size == node_count and every size in held { size == 0 }
    } else {
      @role is :backup
    }
}

// A member of a brand-new cluster, which knows that the queue is empty.
pub fn Node.founder(id: NodeId, node_count: NodeCount) -> Node {
  require id < node_count
  claim result.is_founder(id, node_count)

  role: Role = if id == 0 { :primary(List.filled(node_count, 0)) } else { :backup }
  Node { id, node_count, nonce: 0, view: 0, last_normal: 0, role, log: Log.new() }
}

// Handles a client's request. Only the primary takes any notice.
pub fn Node.submit(edit self, request: Request) -> Output {
  claim steps.is_step(old self, none, self, result)
  claim steps.logs_only(old self, [Entry.of(request)], self)
  claim if (old self).is_recovering() { identical(self, old self) and result == Output {} }

  if @role is not :primary(_) { return Output {} }
  match @log.standing(request) {
    :answered(reply) => Output { replies: [reply] }
    :pending => Output {}
    :unlogged => @propose([Entry.of(request)])
  }
}

// Adds these to a primary's log, and sends them to the backups.
fn Node.propose(edit self, take entries: List<Entry>) -> Output {
  first = @log.size()
  @log.append(entries)
  replies = @count_holder(@id, @log.size())
  Output { packet: @to_all(@prepare_from(first)), replies }
}

// Handles a packet, which may be late, out of order or a duplicate.
pub fn Node.receive(edit self, packet: Packet) -> Output {
  require packet.from < @node_count and packet.from != @id
  proved require steps.spares_committed(self, packet)
  claim identical(@alarms, old @alarms)  // So no view change sets a lease's count back.
  claim steps.is_step(old self, packet, self, result) and steps.logs_only(old self, [], self)

  // A recovering node says nothing, and heeds only the responses that bear its own nonce.
  claim if @is_recovering() { result == Output {} }
  claim if (old self).is_recovering() {
    identical(self, old self)
      or (packet.message is :recovery_response(tag, _) and tag == old @nonce)
  }

  match packet.message {
    :recovery(nonce) => Output { packet: @on_recovery(packet.from, nonce) }
    :recovery_response(nonce, snapshot) => {
      report = Report { view: packet.view, snapshot }
      Output { packet: @on_recovery_response(packet.from, nonce, report) }
    }
    else => @take_part(packet)
  }
}

// Handles a packet that's about a view.
fn Node.take_part(edit self, packet: Packet) -> Output {
  proved require packet.message is not :recovery(_) | :recovery_response(_, _)
  proved require steps.spares_committed(self, packet)
  claim steps.is_step(old self, packet, self, result) and steps.logs_only(old self, [], self)

  if @role is :recovering(_) or packet.view < @view { return Output {} }
  has_joined = packet.view > @view
  if has_joined { @join(packet.view) }

  answer = match packet.message {
    :prepare(first, entries, committed, beat) => @on_prepare(first, entries, committed, beat)
    :prepare_ok(size, echo) => return Output { replies: @on_prepare_ok(packet.from, size, echo) }
    :get_state(size) => @on_get_state(packet.from, size)
    :start_view_change(nonce) => @on_start_view_change(packet.from, nonce)
    :call_votes(roll) => @on_call_votes(roll)
    :do_view_change(roll, vote) => @on_do_view_change(packet.from, roll.value, vote)
    :start_view(snapshot) => @on_start_view(snapshot)
    :recovery(_) | :recovery_response(_, _) => panic("`receive` handles these")
  }

  if has_joined and answer is none { return Output { packet: @reminder() } }
  Output { packet: answer }
}

fn Node.prepare_from(edit self, first: Size) -> Message {
  :prepare(first, @log.excerpt(first), @log.committed(), @echo_watch.beat())
}

fn Node.on_prepare(
  edit self,
  first: Size,
  entries: Excerpt,
  committed: Size,
  beat: Beat,
) -> Packet? {
  @hear_beat(beat)
  if @role is not :backup { return none }
  if first > @log.size() { return @ask_for_missing() }

  @log.extend(first, entries)
  _ = @log.commit(committed)
  @to_primary(:prepare_ok(@log.size(), beat.number))
}

fn Node.hear_beat(edit self, beat: Beat) {
  if not @beat_filter.admit(beat) { return }
  @patience.hear_primary()
  if beat.is_prompt { @patience.use_short_timeout() }
}

// Asks only once between two ticks. A burst of reordered packets shows a backup many gaps, and the
// answer to one request fills them all.
fn Node.ask_for_missing(edit self) -> Packet? {
  if @has_asked { return none }
  @has_asked = true
  @to_primary(:get_state(@log.size()))
}

fn Node.on_prepare_ok(edit self, from: NodeId, size: Size, echo: Size?) -> List<Reply> {
  if echo is some(number) { @echo_watch.hear_echo(number) }
  @count_holder(from, size)
}

// Notes that `holder` has this much of the log, and commits all that a majority now has.
fn Node.count_holder(edit self, holder: NodeId, size: Size) -> List<Reply> {
  :primary(held) = edit @role else return []
  held[holder] = max(held[holder], size)
  @log.commit(held_by_majority(held, @log.committed()))
}

// The most that a majority holds, or `committed` if that's more.
fn held_by_majority(held: [Size], committed: Size) -> Size {
  require held.size >= 1
  claim result == committed or 2 * held.count(size => size >= result) > held.size

  var most = committed
  while is_majority(held.count(size => size > most), held.size) { most += 1 }
  most
}

fn Node.on_get_state(edit self, asker: NodeId, size: Size) -> Packet? {
  if @role is not :primary(_) { return none }
  @to_one(asker, @prepare_from(size))
}

fn Node.to_one(self, to: NodeId, take message: Message) -> Packet {
  Packet { from: @id, to: [to], view: @view, message }
}

fn Node.to_primary(self, take message: Message) -> Packet {
  @to_one(primary_of(@view, @node_count), message)
}

fn Node.to_all(self, take message: Message) -> Packet {
  Packet { from: @id, to: @peers(), view: @view, message }
}

fn Node.peers(self) -> List<NodeId> {
  List<NodeId>.filled_by(@node_count, id => id).filter(id => id != @id)
}
