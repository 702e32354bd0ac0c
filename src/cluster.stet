// All the nodes together, and the four things that can happen to one of them. The claims here hold
// in whatever order those happen, and so for any loss, delay, duplication, timing and crashes.
import ./node { Node, Output }
import ./outlook
import ./protocol { NodeCount, NodeId, Packet, is_majority }
import ./safety/agreement
import ./safety/chronicle { Chronicle }
import ./safety/closing { Entries }
import ./safety/counting
import ./safety/induction
import ./safety/origin
import ./safety/steps
import ./safety/stopping
import ./safety/timing { Timeline }
import ./service { Entry, Request, is_right }

pub type Cluster {
  pub readonly nodes: List<Node>,
  chronicle: ProofOnly<Chronicle>,
  // What `look_for_stop` last found.
  pub readonly has_stopped: Bool = false,
}
  claim @chronicle.past.explains(@nodes)
  claim every packet in @pending() { @chronicle.past.sent.has(packet) }
  claim origin.has_logged_only(@chronicle.past.history.ledger, @submitted())
  // Nothing is committed but what was submitted, with the same client, number and operation.
  claim every entry in @committed() { @submitted().has(entry) }
  claim @timeline().explains(@nodes, @committed())
  // No primary logs a lease's expiry before its time.
  claim @timeline().has_no_early_expiry(@committed(), @submitted())
  claim every method except [tick, pass_millisecond] {
    @timeline().now == (old self).timeline().now
      and @timeline().last_ticks == (old self).timeline().last_ticks
  }
  // No two nodes disagree about what's committed.
  claim every each in @nodes { each.log.service.history.is_prefix_of(@committed()) }
  // Nothing that's committed is ever undone, even if every node that knew of it is wiped.
  claim every method { (old self).committed().is_prefix_of(@committed()) }
  // A group that has been lost never recovers. `wiping_half_loses_it` says how one is lost.
  claim every method {
    every group: List<NodeId> {
      if (old self).has_lost(group) { @has_lost(group) }
    }
  }
  // And nothing is committed after that but what had been submitted before it.
  claim every method {
    every earlier: Entries {
      if (old self).is_closed_after(earlier) { @is_closed_after(earlier) }
    }
  }
  // It's said to have stopped only if a group has been lost, and that's never taken back.
  claim if @has_stopped { @has_lost_a_group() }
  claim every method {
    if old @has_stopped { @has_stopped }
  }
  claim every method except [look_for_stop] { (old self).pending().is_prefix_of(@pending()) }
  claim every method except [submit, tick] { @submitted() == (old self).submitted() }

// All that any node has ever committed, in order.
pub spec fn Cluster.committed(self) -> [Entry] { @chronicle.past.committed }

pub spec fn Cluster.submitted(self) -> List<Entry> { @chronicle.submitted }

pub spec fn Cluster.pending(self) -> List<Packet> { @chronicle.pending }

pub spec fn Cluster.timeline(self) -> Timeline { @chronicle.timeline }

pub spec fn Cluster.has_lost(self, group: [NodeId]) -> Bool {
  stopping.is_lost(@nodes, @pending(), group)
}

pub spec fn Cluster.is_just_wiped(self, id: NodeId) -> Bool {
  id < @nodes.size and stopping.is_just_wiped(@nodes[id], @pending())
}

// A step of the node `actor` has done nothing for another that was wiped.
pub spec fn Cluster.leaves_wiped(self, before: Cluster, actor: NodeId) -> Bool {
  every id in 0..@nodes.size {
    if id != actor and before.is_just_wiped(id) { @is_just_wiped(id) }
  }
}

// Half of the nodes or more are lost if there's a moment when all of them have just been wiped.
pub proof fn wiping_half_loses_it(cluster: Cluster, group: List<NodeId>) {
  require counting.is_half_or_more(group, cluster.nodes.size)
  require every id in group { cluster.is_just_wiped(id) }
  claim cluster.has_lost(group)

  stopping.wiping_half_loses_it(cluster.nodes, cluster.pending(), group)
}

pub spec fn Cluster.has_lost_a_group(self) -> Bool {
  any group: List<NodeId> { @has_lost(group) }
}

// A group has been lost, and no node of it has ever held an entry that isn't among `earlier`.
pub spec fn Cluster.is_closed_after(self, earlier: Entries) -> Bool {
  any group: List<NodeId> { @has_lost(group) and @has_held_only(group, earlier.list) }
}

pub spec fn Cluster.has_held_only(self, group: [NodeId], entries: [Entry]) -> Bool {
  closing.has_held_only(@chronicle.past.history.ledger, group, entries)
}

pub proof fn losing_closes_it(cluster: Cluster) {
  require cluster.has_lost_a_group()
  claim cluster.is_closed_after(Entries { list: cluster.submitted() })

  // Each node's log is part of some primary's.
  prove every group: List<NodeId> {
    if cluster.has_lost(group) { cluster.has_held_only(group, cluster.submitted()) }
  }
}

pub proof fn closed_commits_nothing_new(cluster: Cluster, earlier: Entries) {
  require cluster.is_closed_after(earlier)
  claim every entry in cluster.committed() { earlier.list.has(entry) }

  prove every group: List<NodeId> {
    if cluster.has_lost(group) and cluster.has_held_only(group, earlier.list) {
      every entry in cluster.committed() { earlier.list.has(entry) }
    }
  } by {
    closing.half_has_held_all(cluster.chronicle.past, cluster.nodes, group, earlier.list)
  }
}

// Each reply is what a single queue would give, if it ran all that has been committed. And the
// packet may be delivered from now on.
pub spec fn Cluster.stands_by(self, output: Output) -> Bool {
  every reply in output.replies { is_right(reply, @committed()) }
    and if output.packet is some(packet) { @pending().has(packet) }
}

pub fn Cluster.new(node_count: NodeCount) -> Cluster {
  claim result.committed().is_empty() and result.timeline() == Timeline.at_founding(node_count)

  nodes = List.filled_by(node_count, id => Node.founder(id, node_count))
  proof agreement.founding(node_count, nodes)
  Cluster { nodes, chronicle: proof_only(Chronicle.at_founding(node_count)) }
}

// Only the claims know the time.
pub fn Cluster.pass_millisecond(edit self) {
  spec timeline = Timeline { ..@timeline(), now: @timeline().now + 1 }
  @chronicle = proof_only(Chronicle { ..@chronicle, timeline })
}

pub fn Cluster.submit(edit self, id: NodeId, request: Request) -> Output {
  claim @stands_by(result) and @leaves_wiped(old self, id)
  claim @submitted() == (old self).submitted() + [Entry.of(request)]

  output = @nodes[id].submit(request)
  spec given = [Entry.of(request)]
  proof chronicle.stepping(@chronicle, old @nodes, none, given, @nodes[id], output)
  @chronicle = proof_only(@chronicle.after_step(@nodes[id], given, output))
  output
}

pub fn Cluster.deliver(edit self, id: NodeId, packet: Packet) -> Output {
  require id < @nodes.size

  // The network may do anything with a packet but forge it or take it to the wrong node.
  proved require @pending().has(packet) and packet.to.has(id)
  claim @stands_by(result) and @leaves_wiped(old self, id)

  proof induction.sparing_committed(@chronicle.past.history, @nodes[id], packet)
  output = @nodes[id].receive(packet)
  proof chronicle.stepping(@chronicle, old @nodes, packet, [], @nodes[id], output)
  @chronicle = proof_only(@chronicle.after_step(@nodes[id], [], output))
  output
}

pub fn Cluster.tick(edit self, id: NodeId, may_repeat: Bool = true) -> Output {
  claim @stands_by(result) and @leaves_wiped(old self, id)
  claim (old self).submitted().is_prefix_of(@submitted())
  claim every entry in @submitted() { entry is :expiry(_) or (old self).submitted().has(entry) }
  claim @timeline().now == (old self).timeline().after_tick(id).now
  claim @timeline().last_ticks == (old self).timeline().after_tick(id).last_ticks

  output = @nodes[id].tick(may_repeat)
  spec expiries = steps.added((old @nodes)[id], @nodes[id])
  spec ticked = @chronicle.after_tick(id)
  proof timing.ticking(@timeline(), old @nodes, @committed(), @submitted(), @nodes[id], expiries)
  proof chronicle.stepping(ticked, old @nodes, none, expiries, @nodes[id], output)
  @chronicle = proof_only(ticked.after_step(@nodes[id], expiries, output))
  output
}

// Replaces the node with a blank one. Counting its lives stands in for the clock that a real
// machine would read its nonce from.
pub fn Cluster.wipe(edit self, id: NodeId) {
  claim @is_just_wiped(id) and @leaves_wiped(old self, id) and @pending() == (old self).pending()
  claim identical(@nodes, (old @nodes).with_item_at(id, @nodes[id]))

  blank = Node.restarted(id, @nodes.size, @nodes[id].nonce + 1)
  proof agreement.wiping(@chronicle.past, @nodes, blank)
  proof stopping.no_wipe_helps(@nodes, @pending(), blank)
  @chronicle = proof_only(Chronicle { ..@chronicle, past: @chronicle.past.after_wipe(blank) })
  @nodes[id] = blank
}

// How many nodes have their memory.
pub fn Cluster.remembering(self) -> Size { @nodes.count(each => each.role is not :recovering(_)) }

pub fn Cluster.has_majority(self) -> Bool {
  claim if result { not @has_lost_a_group() }

  prove every group: List<NodeId> {
    if @has_lost(group) {
      2 * @nodes.count(each => each.role is not :recovering(_)) <= @nodes.size
    }
  } by {
    counting.count_is_tally(
      @nodes,
      @nodes.size,
      each => each.role is not :recovering(_),
      id => not group.has(id),
    )
    counting.split_the_nodes(@nodes.size, id => group.has(id), id => not group.has(id))
  }

  is_majority(@remembering(), @nodes.size)
}

// Brings `has_stopped` up to date. No older packet than these may be delivered afterward.
pub fn Cluster.look_for_stop(edit self, in_flight: [Frozen<Packet>]) {
  proved require every packet in in_flight { @pending().has(packet.value) }
  claim @has_stopped == @has_lost_a_group()
  claim @pending() == outlook.unwrapped(in_flight) and identical(@nodes, old @nodes)

  proof stopping.no_loss_helps(@nodes, @pending(), outlook.unwrapped(in_flight))
  @chronicle = proof_only(Chronicle { ..@chronicle, pending: outlook.unwrapped(in_flight) })
  @has_stopped = outlook.has_stopped(@nodes, in_flight)
}
