// The proof that no lease runs out early. It follows the true time, which no node knows, and shows
// that each alarm still has at least as long to go as its lease.
import ../alarms { term_at }
import ../node { Node }
import ../protocol { tick_millis }
import ../queue { Lease }
import ../service { Entry }

pub spec data Timeline {
  now: Int,
  // When each entry was first committed, by any node.
  commit_times: [Int],
  // When each node last ticked.
  last_ticks: [Int],
}

// Whether the whole term of the lease's take or renew has passed by `time`, since its commit.
pub spec fn Timeline.is_up(self, committed: [Entry], lease: Lease, time: Int) -> Bool {
  term_at(committed, lease.since) is some(term)
    and @commit_times.get(lease.since) is some(start)
    and start + term <= time
}

pub spec fn Timeline.has_no_early_expiry(self, committed: [Entry], entries: [Entry]) -> Bool {
  every entry in entries {
    if entry is :expiry(lease) { @is_up(committed, lease, @now) }
  }
}

pub spec fn Timeline.explains(self, nodes: [Node], committed: [Entry]) -> Bool {
  @commit_times.size == committed.size
    and @last_ticks.size == nodes.size
    and every time in @commit_times { time <= @now }
    and every id in 0..nodes.size {
      every alarm in nodes[id].alarms.heap.items() {
        @is_up(committed, alarm.lease, @last_ticks[id] + alarm.due - nodes[id].alarms.elapsed)
      } and every lease in nodes[id].alarms.overdue() { @is_up(committed, lease, @now) }
    }
}

pub spec fn Timeline.at_founding(node_count: Size) -> Timeline {
  Timeline { now: 0, commit_times: [], last_ticks: range_list(0, node_count).map(_ => 0) }
}

// This many entries are now committed.
pub spec fn Timeline.after_commits(self, count: Int) -> Timeline {
  fresh = range_list(0, max(count - @commit_times.size, 0)).map(_ => @now)
  Timeline { ..self, commit_times: @commit_times + fresh }
}

// A node's tick comes no sooner than `tick_millis` after its last.
pub spec fn Timeline.after_tick(self, id: Size) -> Timeline {
  last = @last_ticks.get(id) else return self
  now = max(@now, last + tick_millis)
  Timeline { ..self, now, last_ticks: @last_ticks.with_item_at(id, now) }
}

pub proof fn committing(
  timeline: Timeline,
  nodes: [Node],
  committed: [Entry],
  longer: [Entry],
  submitted: [Entry],
) {
  require timeline.explains(nodes, committed), timeline.has_no_early_expiry(committed, submitted)
  require committed.is_prefix_of(longer)

  spec next = timeline.after_commits(longer.size)
  claim next.explains(nodes, longer) and next.has_no_early_expiry(longer, submitted)
}

// `node` has just ticked, and logged `expiries`.
pub proof fn ticking(
  timeline: Timeline,
  nodes: [Node],
  committed: [Entry],
  submitted: [Entry],
  node: Node,
  expiries: [Entry],
) {
  require node.id < nodes.size, nodes[node.id].log.service.history.is_prefix_of(committed)
  require timeline.explains(nodes, committed), timeline.has_no_early_expiry(committed, submitted)
  require node.alarms.follow_tick(nodes[node.id].alarms, nodes[node.id].log.service.history)
  require node.alarms.ring_for(expiries)

  spec next = timeline.after_tick(node.id)
  claim next.explains(nodes.with_item_at(node.id, node), committed)
  claim next.has_no_early_expiry(committed, submitted + expiries)
}
