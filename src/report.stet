// The words in which a run is reported.
import ./log { Contents }
import ./network { Millis }
import ./node { Node }
import ./service { Answer, Operation, Term }
import ./simulation { Event, Happening, Simulation }

pub fn event_line(event: Event) -> Text { line(event.at, happening(event.what)) }

// A line for each node, and one more if no majority has its memory.
pub fn status_lines(world: Simulation) -> List<Text> {
  nodes = world.cluster.nodes
  var lines = nodes.map(each => "node {each.id} is {condition(each, world.is_on[each.id])}")
  if not world.cluster.has_majority() {
    outlook = if world.cluster.has_stopped { "has stopped" } else { "may stop" }
    lost = nodes.size - world.cluster.remembering()
    lines.push(
      "the queue {outlook}: memory is lost on {lost} of {nodes.size.with_noun("node", "nodes")}"
    )
  }

  lines.map(text => line(world.now, text))
}

pub fn unanswered_line(at: Millis, client: Text?, operation: Operation) -> Text {
  line(at, "{request(client, operation)} -> never answered")
}

fn line(at: Millis, text: Str) -> Text {
  seconds = "{at / 1000}.{(at % 1000).zero_pad(3)}"
  "{seconds.pad_start(7)}  {text}"
}

fn happening(what: Happening) -> Text {
  match what {
    :answered(client, operation, given) => "{request(client, operation)} -> {answer(given)}"
    :gave_up_waiting(operation) => "{request(none, operation)} -> no answer yet"
    :view_started(view, primary) => "view {view} starts, with node {primary} as primary"
    :crashed(id) => "node {id} crashes and loses its memory"
    :restarted(id) => "node {id} restarts and begins to recover"
    :recovered(id, view, held) => "node {id} recovers into view {view}, with {contents(held)}"
  }
}

fn request(client: Text?, operation: Operation) -> Text {
  prefix = if client is some(name) { "{name}: " } else { "" }
  match operation {
    :push(item) => "{prefix}push {item.priority} {item.name}"
    :pop => "{prefix}pop"
    :take(term) => "{prefix}take {time(term)}"
    :done => "{prefix}done"
    :release => "{prefix}release"
    :renew(term) => "{prefix}renew {time(term)}"
    :cancel(name) => "{prefix}cancel {name}"
  }
}

fn time(term: Term) -> Text {
  if term % 1000 == 0 { "{term / 1000}s" } else { "{term}ms" }
}

fn answer(given: Answer) -> Text {
  match given {
    :pushed | :ok => "ok"
    :popped(item) => "{item.name} (priority {item.priority})"
    :leased(grant) => "{grant.item.name} (priority {grant.item.priority}, attempt {grant.attempt})"
    :empty => "empty"
    :none_free(leased) => "none free ({leased.with_commas()} leased)"
    :already_holding(item) => "already holding {item.name}"
    :no_lease => "no lease"
    :removed(count) => "removed {count.with_noun("item", "items")}"
  }
}

fn condition(each: Node, is_on: Bool) -> Text {
  if not is_on { return "down" }
  queued = contents(each.log.contents())
  match each.role {
    :primary(_) => "the primary of view {each.view}, with {queued}"
    :backup => "a backup in view {each.view}, with {queued}"
    :changing(_) | :electing(_, _) => "waiting for view {each.view} to start, with {queued}"
    :recovering(_) => "recovering"
  }
}

fn contents(held: Contents) -> Text {
  var items = held.items.with_noun("item", "items")
  if held.leased > 0 { items.add(" ({held.leased.with_commas()} leased)") }
  if held.pending == 0 { return items }
  "{items} and {held.pending.with_noun("request", "requests")} pending"
}
