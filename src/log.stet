// A node's list of requests. The first part is committed and has been run, and the rest may still
// be replaced by a new primary.
import ./service { Reply, Request, Service }

pub type Log { pub readonly entries: List<Request>, pub readonly service: Service }
  claim @service.history.is_prefix_of(@entries)
  // What has been committed stays so.
  claim every method { (old @service.history).is_prefix_of(@service.history) }

pub fn Log.new() -> Log { Log { entries: [], service: Service.new() } }

pub fn Log.size(self) -> Size { @entries.size }

pub fn Log.committed(self) -> Size { @service.size }

// The queue's size, and how many more requests are in the log, waiting to be committed. Some of
// those may have been answered already, by a primary that knew more.
pub data Contents { items: Size, pending: Size }

pub fn Log.contents(self) -> Contents {
  Contents { items: @service.queue.size(), pending: @size() - @committed() }
}

// Whether this request is in the log already, waiting to be committed.
pub fn Log.is_pending(self, request: Request) -> Bool {
  @entries[@committed()..].any(entry => {
    entry.client == request.client and entry.number == request.number
  })
}

pub fn Log.append(edit self, take request: Request) { @entries.push(request) }

// `entries` is a part of a longer log, from position `first`. Adds those that this one lacks.
pub fn Log.extend(edit self, first: Size, entries: [Request]) {
  require first <= @entries.size

  known = @entries.size - first
  if known < entries.size { @entries.extend(entries[known..]) }
}

pub fn Log.replace(edit self, take entries: List<Request>) {
  require @committed() <= entries.size and entries[..@committed()] == @entries[..@committed()]

  @entries = entries
}

// Runs the requests up to `count` that haven't been run, and returns their replies.
pub fn Log.commit(edit self, count: Size) -> List<Reply> {
  require count <= @entries.size
  claim @entries == old @entries
  claim @service.history == @entries[..max(count, old @service.size)]
  claim every reply in result { service.is_right(reply, @service.history) }

  var replies = List<Reply>()
  while @service.size < count {
    latest = @service.run(@entries[@service.size])

    if latest is some(reply) { replies.push(reply) }
  }

  replies
}
