// Reads a script, which has one command on each line. README.md lists them.
import ./network { Delay, Millis, Percent }
import ./protocol { NodeCount, NodeId }
import ./queue { Item }
import ./service { Operation, Term }

const default_node_count = 3

// A view change has every node tell every other, so a far larger cluster wouldn't fit in memory.
const max_node_count = 255

const request_words: List<Text> = ["push", "pop", "take", "done", "release", "renew", "cancel"]

pub type Command =
  // Without a client's name, it's the script's own request, and the script waits for the answer.
  | request(client: Text?, operation: Operation)
  | crash(nodes: List<NodeId>)
  | restart(nodes: List<NodeId>)
  | partition(nodes: List<NodeId>)
  | heal
  | loss(Percent)
  | duplication(Percent)
  | delay(Delay)
  | wait(Millis)
  | status

pub data Script { node_count: NodeCount, commands: List<Command> }

pub table Problem | message: LogLine {
  unknown_command | "unknown command"
  extra_words     | "this command takes nothing after it"
  bad_push        | "expected a whole number as the priority, and then a name"
  bad_cancel      | "expected the name of the items to cancel"
  bad_client      | "expected a client's name, a colon, and then push, pop, take, done, release, renew or cancel"
  bad_node_count  | "expected a number of nodes from 1 to 255"
  late_node_count | "nodes has to be the first command"
  bad_node        | "expected one or more of the cluster's nodes, which are numbered from 0"
  bad_percent     | "expected a share from 0% to 100%"
  bad_time        | "expected a time such as 250ms or 3s"
  bad_term        | "expected a time of at least 1ms, such as 250ms or 3s"
  bad_delay       | "expected a time, or the least and then the most"
}

pub data BadLine { line_number: Int, problem: Problem }

pub fn parse(text: Str) -> Script {
  var node_count: NodeCount? = none, commands = List<Command>()
  for index, line in text.lines() {
    all_words = line.words().list()
    words = all_words[..comment_start(all_words)]
    if words.is_empty() { continue }

    {
      if words[0] != "nodes" {
        commands.push(parse_command(words, node_count else default_node_count))
      } else if node_count is none and commands.is_empty() {
        node_count = parse_node_count(words[1..])
      } else {
        fail Problem.late_node_count
      }
    } catch problem {
      fail BadLine { line_number: index + 1, problem }
    }
  }

  Script { node_count: node_count else default_node_count, commands }
}

// A word that begins with # starts a comment, but in an item's name only # alone does.
fn comment_start(words: [Str]) -> Size {
  name_start = match words {
    ["push", ..] => 2
    [client, "push", ..] if client.ends_with(":") => 3
    ["cancel", ..] => 1
    [client, "cancel", ..] if client.ends_with(":") => 2
    else => words.size
  }

  for at, word in words {
    if word == "#" or (at < name_start and word.starts_with("#")) { return at }
  }

  words.size
}

fn parse_command(words: [Str], node_count: NodeCount) -> Command {
  rest = words[1..]
  if words[0].strip_suffix(":") is some(client) {
    if client.is_empty() or rest.is_empty() or not request_words.has(rest[0]) {
      fail Problem.bad_client
    }

    return :request(client, parse_operation(rest))
  }

  if request_words.has(words[0]) { return :request(none, parse_operation(words)) }
  match words[0] {
    "crash" => :crash(parse_nodes(rest, node_count))
    "restart" => :restart(parse_nodes(rest, node_count))
    "partition" => :partition(parse_nodes(rest, node_count))
    "heal" | "status" if not rest.is_empty() => fail Problem.extra_words
    "heal" => :heal
    "status" => :status
    "loss" => :loss(parse_percent(rest))
    "duplication" => :duplication(parse_percent(rest))
    "delay" => :delay(parse_delay(rest))
    "wait" => if rest is [time] { :wait(parse_time(time)) } else { fail Problem.bad_time }
    else => fail Problem.unknown_command
  }
}

fn parse_operation(words: [Str]) -> Operation {
  match words {
    ["pop"] => :pop
    ["done"] => :done
    ["release"] => :release
    ["pop" | "done" | "release", ..] => fail Problem.extra_words
    ["take", ..] => :take(parse_term(words[1..]))
    ["renew", ..] => :renew(parse_term(words[1..]))
    ["cancel"] => fail Problem.bad_cancel
    ["cancel", ..] => :cancel(Frozen.of(words[1..].join(" ")))
    ["push", number, _, ..] => {
      priority = number.to_int() else fail Problem.bad_push
      :push(Frozen.of(Item { priority, name: words[2..].join(" ") }))
    }
    else => fail Problem.bad_push
  }
}

fn parse_node_count(words: [Str]) -> NodeCount {
  if words is [word] and word.parse_digits(10) is some(count) and 1 <= count <= max_node_count {
    return NodeCount(count)
  }

  fail Problem.bad_node_count
}

fn parse_nodes(words: [Str], node_count: NodeCount) -> List<NodeId> {
  if words.is_empty() { fail Problem.bad_node }
  var nodes = List<NodeId>()
  for word in words {
    id = word.parse_digits(10) else fail Problem.bad_node
    if id >= node_count { fail Problem.bad_node }
    nodes.push_unique(NodeId(id))
  }

  nodes
}

fn parse_percent(words: [Str]) -> Percent {
  [word] = words else fail Problem.bad_percent
  digits = word.strip_suffix("%") else fail Problem.bad_percent
  number = digits.parse_digits(10) else fail Problem.bad_percent
  Percent.of(number) else fail Problem.bad_percent
}

fn parse_delay(words: [Str]) -> Delay {
  if not 1 <= words.size <= 2 { fail Problem.bad_delay }
  least = parse_time(words[0])
  most = parse_time(words[words.size - 1])
  if least > most { fail Problem.bad_delay }
  Delay { least, most }
}

fn parse_term(words: [Str]) -> Term {
  [word] = words else fail Problem.bad_term
  millis = parse_time(word) catch _ { fail Problem.bad_term }
  Term.of(millis) else fail Problem.bad_term
}

// The number has to fit in 32 bits, which keeps the simulated clock far from overflowing.
fn parse_time(word: Str) -> Millis {
  scale = if word.ends_with("ms") { 1 } else { 1000 }
  digits = word.strip_suffix("ms") else word.strip_suffix("s") else fail Problem.bad_time
  number = digits.parse_digits(10) else fail Problem.bad_time
  Int(u32.of(number) else fail Problem.bad_time) * scale
}
