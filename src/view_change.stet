// Replacing a primary. Nodes join the next view and say so. When its primary has heard from a
// majority, it calls on just those nodes to vote, and starts the view with the best of their logs.
//
// The paper's nodes vote without being called. But one could then vote, crash, and recover into the
// old view from peers that hadn't heard of the new one. Here each voter has lived without a crash
// from its joining to its vote, so at the moment of the call a whole majority was in the new view.
// Every later recovery hears from one of them.
part of node

fn Node.join(edit self, view: View) {
  var joined = List<Nonce?>.filled(@node_count, none)
  joined[@id] = @nonce
  @view = view
  @role = :changing(joined)
  @patience.join_view()
  @echo_watch = EchoWatch.new()
  @beat_filter = BeatFilter.new()
}

// Leaves this view for the next, and says so.
fn Node.give_up(edit self) -> Packet? {
  @join(@next_view())
  @reminder()
}

// Where to go on giving up. After a view change that failed, it's the next view whose primary took
// part in that one. Trying each silent node in turn would double the wait for each of them.
fn Node.next_view(self) -> View {
  claim result > @view

  var view: View = @view + 1
  if @role is :changing(joined) | :electing(joined, _) {
    while joined[primary_of(view, @node_count)] is none { view += 1 }
  }

  view
}

fn present<T>(by_node: [T?]) -> Size { by_node.count(each => each is not none) }

fn Node.vote(edit self) -> Vote { Vote { last_normal: @last_normal, entries: @log.excerpt(0) } }

fn Node.on_start_view_change(edit self, from: NodeId, nonce: Nonce) -> Packet? {
  require from != @id

  if @role is :primary(_) { return @to_one(from, :start_view(@snapshot())) }

  :changing(joined) = edit @role else return none
  joined[from] = nonce
  if primary_of(@view, @node_count) != @id or not is_majority(present(joined), @node_count) {
    return none
  }

  roll = copy joined
  var votes = List<Vote?>.filled(@node_count, none)
  votes[@id] = @vote()
  @role = :electing(roll, votes)
  @to_all(:call_votes(Frozen.of(roll)))
}

fn Node.on_call_votes(edit self, roll: Frozen<Roll>) -> Packet? {
  if @role is not :changing(_) or roll.value[@id] != @nonce { return none }
  @to_primary(:do_view_change(roll, @vote()))
}

fn Node.on_do_view_change(edit self, from: NodeId, answered: Roll, vote: Vote) -> Packet? {
  proved require if @role is :electing(called, cast) and answered == called and from < cast.size {
    steps.elects_keeper(self, called, cast.with_item_at(from, vote))
  }

  :electing(roll, votes) = edit @role else return none
  if answered != roll { return none }  // It was called for by an earlier life of this node.

  votes[from] = vote
  if any id in 0..roll.size { roll[id] is not none and votes[id] is none } { return none }

  entries = copy best_vote(votes).entries
  var held = List<Size>.filled(@node_count, 0)
  held[@id] = entries.size
  @log.replace(entries)
  @last_normal = @view
  @role = :primary(held)
  @to_all(:start_view(@snapshot()))
}

// The longest log from the latest view.
fn best_vote(votes: [Vote?]) -> Vote {
  claim steps.is_best(result, votes)

  cast = votes.filter_map(vote => vote)
  cast.max_by(vote => (vote.last_normal, vote.entries.size)) else panic("a majority has voted")
}

fn Node.snapshot(edit self) -> Snapshot {
  Snapshot { entries: @log.excerpt(0), committed: @log.committed() }
}

fn Node.on_start_view(edit self, snapshot: Snapshot) -> Packet? {
  proved require if @role is :changing(_) { @log.is_kept_by(snapshot.entries) }

  // If it's a backup already, this is a duplicate, and its log may have grown since.
  if @role is not :changing(_) { return none }
  @follow(snapshot)
}

// Becomes a backup in the current view, with the log that its primary sent.
fn Node.follow(edit self, snapshot: Snapshot) -> Packet {
  proved require @log.is_kept_by(snapshot.entries)

  @log.replace(snapshot.entries)
  _ = @log.commit(snapshot.committed)
  @last_normal = @view
  @role = :backup
  @patience.hear_primary()
  @to_primary(:prepare_ok(@log.size(), none))
}
