// How a node finds that a lease's time is up. It counts its own ticks, from the first one after it
// has committed the take or the renew, so it may be late by two ticks, but is never early. Every
// node counts, whatever its role, since no view may last as long as the lease.
import ./log { Log }
import ./protocol { View, tick_millis }
import ./queue { Lease }
import ./service { Entry, Term }

pub data Alarm { due: Size, lease: Lease }

fn rings_before(a: Alarm, b: Alarm) -> Bool { (a.due, a.lease.since) < (b.due, b.lease.since) }

pub type Alarms {
  // The milliseconds that its ticks add up to.
  pub readonly elapsed: Size = 0,
  // How many of the committed entries it has looked at.
  seen: Size = 0,
  // An alarm stays until it's due, even if its lease is renewed or ends.
  pub readonly heap: Heap<Alarm> = Heap(),
  // A lease is overdue if it was still held when its time was up. These have no expiry yet in the
  // log of `view`, and are in the order in which they'll get one.
  unlogged: List<Lease> = [],
  // These have one. They're kept because a view change may drop it.
  logged: List<Lease> = [],
  // The last view that this node led.
  view: View = 0,
}

// The time that the entry at this position asks for, if it's a take or a renew.
pub spec fn term_at(entries: [Entry], position: Size) -> Int? {
  some(:request(request)) = entries.get(position) else return none
  if request.operation is :take(term) | :renew(term) { Int(term) } else { none }
}

pub spec fn Alarms.overdue(self) -> [Lease] { @logged + @unlogged }

pub spec fn Alarms.is_blank(self) -> Bool { @heap.items().is_empty() and @overdue().is_empty() }

// No more than a tick has been counted, each new alarm has its lease's whole term to go, and a
// lease is overdue only if its alarm was due.
pub spec fn Alarms.follow_tick(self, before: Alarms, committed: [Entry]) -> Bool {
  every alarm in @heap.items() {
    (before.heap.items().has(alarm) and @elapsed <= before.elapsed + tick_millis)
      or term_at(committed, alarm.lease.since) == alarm.due - @elapsed
  }
    and every lease in @overdue() {
      before.overdue().has(lease) or any alarm in before.heap.items() {
        alarm.lease == lease and alarm.due <= before.elapsed + tick_millis
      }
    }
}

// No time has been counted, no alarm has changed, and no more leases are overdue.
pub spec fn Alarms.add_nothing_to(self, before: Alarms) -> Bool {
  identical(@heap, before.heap)
    and @elapsed == before.elapsed
    and every lease in @overdue() { before.overdue().has(lease) }
}

// Each of these is the expiry of an overdue lease.
pub spec fn Alarms.ring_for(self, entries: [Entry]) -> Bool {
  every entry in entries { entry is :expiry(lease) and @overdue().has(lease) }
}

pub fn Alarms.new() -> Alarms { Alarms {} }

// Counts a tick, and notes each lease whose time is now up.
pub fn Alarms.tick(edit self, log: Log) {
  claim @follow_tick(old self, log.service.history)

  @elapsed += tick_millis
  while @seen < log.committed() {
    if log.entries[@seen] is :request(request) and request.operation is :take(term) | :renew(term) {
      lease = Lease { client: request.client, since: @seen }
      if log.service.queue.has_lease(lease) {
        @heap.push(Alarm { due: @elapsed + term, lease }, rings_before)
      }
    }

    @seen += 1
  }

  while @heap.peek() is some(first) and first.due <= @elapsed {
    alarm = @heap.pop(rings_before) else panic("it has a first")
    if log.service.queue.has_lease(alarm.lease) { @unlogged.push(alarm.lease) }
  }
}

// Notes that the node is the primary of `view`. A new view's log may lack expiries that this node
// logged, and have some that another primary did, so the overdue leases are sorted out again.
pub fn Alarms.lead(edit self, view: View, log: Log) {
  claim @add_nothing_to(old self)

  if view == @view { return }
  inherited = Set.of(expiring(log.entries[log.committed()..]))
  held = (@logged + @unlogged).filter(lease => log.service.queue.has_lease(lease))
  @logged = held.filter(lease => inherited.has(lease))
  @unlogged = held.filter(lease => not inherited.has(lease))
  @view = view
}

// The expiries that the primary has to add to its log. None is returned twice in a view.
pub fn Alarms.ring(edit self) -> List<Entry> {
  claim @ring_for(result) and @add_nothing_to(old self)

  expiries = @unlogged.map(lease => Entry.expiry(lease))
  @logged.extend(@unlogged)
  @unlogged.clear()
  expiries
}

fn expiring(entries: [Entry]) -> List<Lease> {
  entries.filter_map(entry => if entry is :expiry(lease) { lease } else { none })
}
