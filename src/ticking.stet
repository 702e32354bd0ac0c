// What a node does as time passes, in each of its roles.
part of node

// Called every `tick_millis`. Without `may_repeat` it sends only what's new, unless it leads its
// view.
pub fn Node.tick(edit self, may_repeat: Bool = true) -> Output {
  claim steps.is_step(old self, none, self, result)
  claim steps.logs_only(old self, steps.added(old self, self), self)
  claim @alarms.follow_tick(old @alarms, old @log.service.history)
  claim @alarms.ring_for(steps.added(old self, self))
  claim if (old self).is_recovering() {
    identical(self, old self) and result.only_asks_to_recover()
  }

  // Every node that has a log times the leases, since any of them may be the next primary.
  if @role is not :recovering(_) { @alarms.tick(@log) }

  match @role {
    :primary(_) => @tick_as_primary()
    :backup => Output { packet: @tick_as_backup() }
    :changing(joined) => {
      has_majority = is_majority(present(joined), @node_count)
      Output { packet: @tick_while_changing(has_majority, may_repeat) }
    }
    :electing(_, _) => Output { packet: @tick_while_electing() }
    :recovering(_) => Output { packet: @repeat(may_repeat) }
  }
}

// Sends the expiries of the leases whose time is up, or else a heartbeat.
fn Node.tick_as_primary(edit self) -> Output {
  @count_running_tick()
  @echo_watch.tick()
  if @echo_watch.beat().is_prompt { @patience.use_short_timeout() }

  @alarms.lead(@view, @log)
  expiries = @alarms.ring()
  if expiries.is_empty() { Output { packet: @reminder() } } else { @propose(expiries) }
}

fn Node.tick_as_backup(edit self) -> Packet? {
  @count_running_tick()
  if @patience.wait() { @give_up() } else { none }
}

// Until a majority has joined, it isn't the new primary's fault that nothing happens. If a node
// that's cut off thought so, it would run through view after view on its own.
fn Node.tick_while_changing(edit self, has_majority: Bool, may_repeat: Bool) -> Packet? {
  @patience.tick_starting()
  if has_majority and @patience.wait() { @give_up() } else { @repeat(may_repeat) }
}

fn Node.tick_while_electing(edit self) -> Packet? {
  @patience.tick_starting()
  if @patience.wait() { @give_up() } else { @reminder() }
}

fn Node.count_running_tick(edit self) {
  @patience.tick_running()
  @has_asked = false
}

fn Node.repeat(edit self, may_repeat: Bool) -> Packet? {
  if may_repeat { @reminder() } else { none }
}

// What a node says at every tick, since any packet may be lost.
fn Node.reminder(edit self) -> Packet? {
  match @role {
    :primary(_) => @to_all(@prepare_from(@log.size()))
    :backup => none
    :changing(_) => @to_all(:start_view_change(@nonce))
    :electing(roll, _) => @to_all(:call_votes(Frozen.of(roll)))
    :recovering(reports) => @recovery_request(reports)
  }
}
