// A node's list of entries. The first part is committed and has been run, and the rest may still
// be replaced by a new primary.
import ./excerpt { Excerpt }
import ./service { Entry, Reply, Request, Service, is_repeat }

pub type Log {
  pub readonly entries: List<Entry>,
  pub readonly service: Service,
  // The highest number that each client has among the entries that were appended since the last
  // `replace`, which would be slow if it read the committed ones again. Leaving those out is safe,
  // because the service remembers each client's last committed request, and is asked first.
  highest: Map<Size, Size> = Map(),
  // How many requests are waiting to be committed. An expiry isn't a request.
  pending: Size = 0,
  // The entries as packets carry them. It's brought up to date only when one is sent.
  shared: Excerpt = Excerpt.new(),
}
  claim @shared.contents.is_prefix_of(@entries)
  claim every request: Request {
    (covers(@highest, request) or is_repeat(@service.history, request))
      == is_repeat(@entries, request)
  }
  claim @service.history.is_prefix_of(@entries)
  claim @pending == requests_among(@entries[@service.size..])
  // What has been committed stays so.
  claim every method { (old @service.history).is_prefix_of(@service.history) }

fn covers(highest: Map<Size, Size>, request: Request) -> Bool {
  highest.get(request.client) is some(number) and number >= request.number
}

fn requests_among(entries: [Entry]) -> Size { entries.count(entry => entry is :request(_)) }

pub fn Log.new() -> Log { Log { entries: [], service: Service.new() } }

pub fn Log.size(self) -> Size { @entries.size }

pub fn Log.committed(self) -> Size { @service.size }

// The queue's size, how many of its items are leased, and how many more requests are in the log,
// waiting to be committed. Some of those may have been answered already, by a primary that knew
// more.
pub data Contents { items: Size, leased: Size, pending: Size }

pub fn Log.contents(self) -> Contents {
  queue = @service.queue
  Contents { items: queue.size(), leased: queue.leased(), pending: @pending }
}

// What has become of a request. A later one from the same client stands in for it.
pub type Standing = answered(Reply) | pending | unlogged

pub fn Log.standing(self, request: Request) -> Standing {
  claim (result is not :unlogged) == is_repeat(@entries, request)
  claim (result is :answered(_)) == is_repeat(@service.history, request)
  claim if result is :answered(reply) { service.is_right(reply, @service.history) }

  if @service.past_reply(request) is some(reply) { return :answered(reply) }
  if covers(@highest, request) { :pending } else { :unlogged }
}

// Every entry comes into the log here, so this is where `highest` and `pending` count it.
pub fn Log.append(edit self, take entries: List<Entry>) {
  note(edit @highest, entries)
  @pending += requests_among(entries)
  @entries.append(entries)
}

fn note(edit highest: Map<Size, Size>, entries: [Entry]) {
  claim every request: Request {
    covers(highest, request) == (covers(old highest, request) or is_repeat(entries, request))
  }

  for entry in entries {
    if entry is :request(request) and not covers(highest, request) {
      highest[request.client] = request.number
    }
  }
}

// Goes back to what's committed, with nothing counted.
fn Log.drop_uncommitted(edit self) {
  @entries.truncate(@service.size)
  @highest = Map()
  @pending = 0
  @shared = Excerpt.new()
}

// `entries` is a part of a longer log, from position `first`. Adds those that this one lacks.
pub fn Log.extend(edit self, first: Size, entries: Excerpt) {
  require first <= @entries.size

  known = @entries.size - first
  if known < entries.size { @append(entries.after(known).list()) }
}

// Whether another log starts with all that this one has committed.
pub spec fn Log.is_kept_by(self, whole: Excerpt) -> Bool {
  @service.history.is_prefix_of(whole.contents)
}

// Takes a new primary's log. Views may change all the time, so this reads nothing that's committed.
pub fn Log.replace(edit self, whole: Excerpt) {
  proved require @is_kept_by(whole)
  claim @entries == whole.contents and identical(@service, old @service)

  @drop_uncommitted()
  @append(whole.after(@committed()).list())
  @shared = whole
}

// The entries from position `first`, to send. None is copied twice, however often it's sent.
pub fn Log.excerpt(edit self, first: Size) -> Excerpt {
  require first <= @entries.size
  claim result.contents == @entries[first..]
  claim @entries == old @entries and identical(@service, old @service)

  while @shared.size < @entries.size { @shared.push(@entries[@shared.size]) }
  @shared.after(first)
}

// Runs the entries up to `count` that haven't been run, and returns their replies.
pub fn Log.commit(edit self, count: Size) -> List<Reply> {
  require count <= @entries.size
  claim @entries == old @entries
  claim @service.history == @entries[..max(count, old @service.size)]
  claim every reply in result { service.is_right(reply, @service.history) }

  var replies = List<Reply>()
  while @service.size < count {
    match @entries[@service.size] {
      :request(request) => {
        @pending -= 1
        if @service.run(request) is some(reply) { replies.push(reply) }
      }
      :expiry(lease) => @service.expire(lease)
    }
  }

  replies
}
