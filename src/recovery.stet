// Getting a node's memory back. It asks its peers, and takes no other part until a majority of the
// whole cluster has responded, among them the primary of the latest view that any of them is in.
part of node

// A peer's view, and its log if it's that view's primary.
pub data Report { view: View, snapshot: Snapshot? }

pub spec fn Node.is_blank(self) -> Bool {
  @log.entries.is_empty()
    and @alarms.is_blank()
    and @role is :recovering(reports)
    and reports.size == @node_count
    and every report in reports { report is none }
}

// A node that has just been switched on again. It's given nothing of its last life.
pub fn Node.restarted(id: NodeId, node_count: NodeCount, nonce: Nonce) -> Node {
  require id < node_count
  claim result.is_blank()

  role: Role = :recovering(List.filled(node_count, none))
  Node { id, node_count, nonce, view: 0, last_normal: 0, role, log: Log.new() }
}

// Until a majority has responded it asks only the rest, which spares the primary from sending its
// log at every tick. After that, only fresher reports can help.
fn Node.recovery_request(self, reports: [Report?]) -> Packet {
  asks_all = is_majority(present(reports), @node_count)
  to = @peers().filter(id => asks_all or reports[id] is none)
  Packet { from: @id, to, view: 0, message: :recovery(@nonce) }
}

fn Node.on_recovery(edit self, asker: NodeId, nonce: Nonce) -> Packet? {
  match @role {
    :primary(_) => @to_one(asker, :recovery_response(nonce, @snapshot()))
    :backup => @to_one(asker, :recovery_response(nonce, none))
    :changing(_) | :electing(_, _) | :recovering(_) => none
  }
}

fn Node.on_recovery_response(
  edit self,
  from: NodeId,
  nonce: Nonce,
  take report: Report,
) -> Packet? {
  proved require if @is_recovering() { @committed() == 0 }

  :recovering(reports) = edit @role else return none
  if nonce != @nonce { return none }

  reports[from] = report
  if not is_majority(present(reports), @node_count) { return none }

  view = latest_view(reports)
  primary = try reports[primary_of(view, @node_count)]
  if primary.view != view { return none }
  snapshot = try primary.snapshot
  @view = view
  @follow(snapshot)
}

fn latest_view(reports: [Report?]) -> View {
  claim every each in reports {
    if each is some(report) { report.view <= result }
  }

  reports.filter_map(report => report?.view).max() else panic("a majority has responded")
}
