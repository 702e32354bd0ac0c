// A run of a log's requests, as a packet carries it. Copying one copies no request, and one that
// grows still shares the rest with its copies. So the log is held once, however many packets with
// it are on their way.
import ./service { Request }

data Link { earlier: Frozen<Link>?, request: Request }

// It's the last `size` links of a chain, which may go back further.
pub type Excerpt {
  last: Frozen<Link>?,
  pub readonly size: Size,
  pub readonly requests: ProofOnly<List<Request>>,
}
  claim @size == @requests.size and ends_with(@last, @requests)

spec fn ends_with(last: Frozen<Link>?, requests: [Request]) -> Bool {
  request = requests.last() else return true
  last is some(link)
    and link.request == request
    and ends_with(link.earlier, requests[..requests.size - 1])
}

proof fn ends_with_less(last: Frozen<Link>?, requests: [Request], count: Size) {
  require ends_with(last, requests), count <= requests.size
  claim ends_with(last, requests[count..])

  if count < requests.size and last is some(link) {
    ends_with_less(link.earlier, requests[..requests.size - 1], count)
  }
}

pub fn Excerpt.new() -> Excerpt {
  claim result.requests.is_empty()

  Excerpt { last: none, size: 0, requests: proof_only([]) }
}

pub fn Excerpt.push(edit self, take request: Request) {
  claim @requests == old @requests + [old request]

  @requests = proof_only(@requests + [request])
  @last = Frozen.of(Link { earlier: @last, request })
  @size += 1
}

// All but the first `count` requests.
pub fn Excerpt.after(self, count: Size) -> Excerpt {
  require count <= @size
  claim result.requests == @requests[count..]

  proof ends_with_less(@last, @requests, count)
  Excerpt { last: @last, size: @size - count, requests: proof_only(@requests[count..]) }
}

// Copies the requests out, oldest first.
pub fn Excerpt.list(self) -> List<Request> {
  claim result == @requests

  var requests = List<Request>(), next = @last
  while requests.size < @size {
    invariant requests.size <= @size and ends_with(next, @requests[..@size - requests.size])
    invariant every at, request in requests { request == @requests[@size - 1 - at] }

    link = next else panic("the chain is long enough")
    requests.push(link.request)
    next = link.earlier
  }

  requests.reverse()
  requests
}
