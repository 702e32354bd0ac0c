// How a primary finds that a lease's time is up. It counts its own ticks, from the first one after
// it has committed the take or the renew, so it may be late by two ticks, but is never early.
import ./log { Log }
import ./queue { Lease }
import ./service { Entry, Term }
import ./timer { tick_millis }

pub data Alarm { due: Size, lease: Lease }

fn rings_before(a: Alarm, b: Alarm) -> Bool { (a.due, a.lease.since) < (b.due, b.lease.since) }

// Each view's primary starts with new ones, and so counts every lease's time afresh.
pub type Alarms {
  // The milliseconds that its ticks add up to.
  pub readonly elapsed: Size = 0,
  // How many of the committed entries it has looked at.
  seen: Size = 0,
  // An alarm stays until it's due, even if its lease is renewed or ends.
  pub readonly heap: Heap<Alarm> = Heap(),
}

// The time that the entry at this position asks for, if it's a take or a renew.
pub spec fn term_at(entries: [Entry], position: Size) -> Int? {
  some(:request(request)) = entries.get(position) else return none
  if request.operation is :take(term) | :renew(term) { Int(term) } else { none }
}

// No alarm has been set, and no time counted toward one.
pub spec fn Alarms.stand_still(self, before: Alarms) -> Bool {
  @heap.items().is_empty() or identical(self, before)
}

// No more than a tick has been counted, and each new alarm has its lease's whole term to go.
pub spec fn Alarms.follow_tick(self, before: Alarms, committed: [Entry]) -> Bool {
  every alarm in @heap.items() {
    (before.heap.items().has(alarm) and @elapsed <= before.elapsed + tick_millis)
      or term_at(committed, alarm.lease.since) == alarm.due - @elapsed
  }
}

// Each of these is an expiry whose alarm is due by the next tick.
pub spec fn Alarms.ring_for(self, entries: [Entry]) -> Bool {
  every entry in entries {
    entry is :expiry(lease) and any alarm in @heap.items() {
      alarm.lease == lease and alarm.due <= @elapsed + tick_millis
    }
  }
}

pub fn Alarms.new() -> Alarms { Alarms {} }

// Counts a tick, and returns an expiry for each lease whose time is now up. None is returned twice.
pub fn Alarms.tick(edit self, log: Log) -> List<Entry> {
  claim @follow_tick(old self, log.service.history) and (old self).ring_for(result)

  @elapsed += tick_millis
  while @seen < log.committed() {
    if log.entries[@seen] is :request(request) and request.operation is :take(term) | :renew(term) {
      lease = Lease { client: request.client, since: @seen }
      if log.service.queue.has_lease(lease) {
        @heap.push(Alarm { due: @elapsed + term, lease }, rings_before)
      }
    }

    @seen += 1
  }

  var expiries = List<Entry>()
  while @heap.peek() is some(first) and first.due <= @elapsed {
    invariant @follow_tick(old self, log.service.history) and (old self).ring_for(expiries)

    alarm = @heap.pop(rings_before) else panic("it has a first")
    if log.service.queue.has_lease(alarm.lease) { expiries.push(:expiry(alarm.lease)) }
  }

  expiries
}
