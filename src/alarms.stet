// How a primary finds that a lease's time is up. It counts its own ticks, from the first one after
// it has committed the take or the renew, so it may be late by two ticks, but is never early.
import ./log { Log }
import ./queue { Lease }
import ./service { Entry, Term }
import ./timer { tick_millis }

data Alarm { due: Size, lease: Lease }

fn rings_before(a: Alarm, b: Alarm) -> Bool { (a.due, a.lease.since) < (b.due, b.lease.since) }

// Each view's primary starts with new ones, and so counts every lease's time afresh.
pub type Alarms {
  // The milliseconds that its ticks add up to.
  elapsed: Size = 0,
  // How many of the committed entries it has looked at.
  seen: Size = 0,
  // An alarm stays until it's due, even if its lease is renewed or ends.
  heap: Heap<Alarm> = Heap(),
}

pub fn Alarms.new() -> Alarms { Alarms {} }

// Counts a tick, and returns an expiry for each lease whose time is now up. None is returned twice.
pub fn Alarms.tick(edit self, log: Log) -> List<Entry> {
  claim every entry in result { entry is :expiry(_) }

  @elapsed += tick_millis
  while @seen < log.committed() {
    if log.entries[@seen] is :request(request) and request.operation is :take(term) | :renew(term) {
      lease = Lease { client: request.client, since: @seen }
      if log.service.queue.has_lease(lease) {
        @heap.push(Alarm { due: @elapsed + term, lease }, rings_before)
      }
    }

    @seen += 1
  }

  var expiries = List<Entry>()
  while @heap.peek() is some(first) and first.due <= @elapsed {
    alarm = @heap.pop(rings_before) else panic("it has a first")
    if log.service.queue.has_lease(alarm.lease) { expiries.push(:expiry(alarm.lease)) }
  }

  expiries
}
