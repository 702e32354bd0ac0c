// A run of a log's entries, as a packet carries it. Copying one copies no entry, and one that
// grows still shares the rest with its copies. So the log is held once, however many packets with
// it are on their way.
import ./service { Entry }

data Link { earlier: Frozen<Link>?, entry: Entry }

// It's the last `size` links of a chain, which may go back further.
pub type Excerpt {
  last: Frozen<Link>?,
  pub readonly size: Size,
  pub readonly contents: ProofOnly<List<Entry>>,
}
  claim @size == @contents.size and ends_with(@last, @contents)

spec fn ends_with(last: Frozen<Link>?, contents: [Entry]) -> Bool {
  entry = contents.last() else return true
  last is some(link)
    and link.entry == entry
    and ends_with(link.earlier, contents[..contents.size - 1])
}

proof fn ends_with_less(last: Frozen<Link>?, contents: [Entry], count: Size) {
  require ends_with(last, contents), count <= contents.size
  claim ends_with(last, contents[count..])

  if count < contents.size and last is some(link) {
    ends_with_less(link.earlier, contents[..contents.size - 1], count)
  }
}

pub fn Excerpt.new() -> Excerpt {
  claim result.contents.is_empty()

  Excerpt { last: none, size: 0, contents: proof_only([]) }
}

pub fn Excerpt.push(edit self, take entry: Entry) {
  claim @contents == old @contents + [old entry]

  @contents = proof_only(@contents + [entry])
  @last = Frozen.of(Link { earlier: @last, entry })
  @size += 1
}

// All but the first `count` entries.
pub fn Excerpt.after(self, count: Size) -> Excerpt {
  require count <= @size
  claim result.contents == @contents[count..]

  proof ends_with_less(@last, @contents, count)
  Excerpt { last: @last, size: @size - count, contents: proof_only(@contents[count..]) }
}

// Copies the entries out, oldest first.
pub fn Excerpt.list(self) -> List<Entry> {
  claim result == @contents

  var contents = List<Entry>(), next = @last
  while contents.size < @size {
    invariant contents.size <= @size and ends_with(next, @contents[..@size - contents.size])
    invariant every at, entry in contents { entry == @contents[@size - 1 - at] }

    link = next else panic("the chain is long enough")
    contents.push(link.entry)
    next = link.earlier
  }

  contents.reverse()
  contents
}
