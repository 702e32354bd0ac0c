// What the nodes say to each other, and the arithmetic that they all share.
import ./excerpt { Excerpt }

// The time between two of a node's ticks. Nodes time leases by counting ticks, so a lease would run
// out early if this were ever more than had really passed.
pub const tick_millis = 10

// Nodes are numbered from 0.
pub type NodeId = Size
pub type NodeCount = Size where it >= 1
pub type View = Size

// Names one life of a node, from a start to the next crash. A node must never use one twice. Having
// no disk, it can read one off a clock.
pub type Nonce = Size

// For each node that has joined a view change, the life in which it did.
pub type Roll = List<Nonce?>

// A node's log, and the last view in which it followed a primary or was one.
pub data Vote { last_normal: View, entries: Excerpt }

pub data Snapshot { entries: Excerpt, committed: Size }

// How many ticks a primary has served in its view, and whether its beats have been echoed promptly
// for some seconds. A backup couldn't tell that, as a slow network can be just as regular.
pub data Beat { number: Size, is_prompt: Bool }

pub type Message =
  // From the primary: the end of its log, from position `first`. With no entries it's a heartbeat.
  | prepare(first: Size, entries: Excerpt, committed: Size, beat: Beat)
  // To the primary: I hold this much of your log. `echo` is the number of the beat that I answer.
  | prepare_ok(size: Size, echo: Size?)
  // To the primary: I've missed something, so send me what comes after this much.
  | get_state(size: Size)
  // To all: I've left the earlier views, and I'm waiting for this one to start.
  | start_view_change(nonce: Nonce)
  // From the new primary: this majority has joined. Vote if you're still in the life that did.
  | call_votes(roll: Frozen<Roll>)
  // To the new primary, in answer to its call. The votes all share the call's roll.
  | do_view_change(roll: Frozen<Roll>, vote: Vote)
  // From the new primary: this is the view's log.
  | start_view(snapshot: Snapshot)
  // I've restarted, and know nothing.
  | recovery(nonce: Nonce)
  // The answer to the request with this nonce. Only a primary includes its log.
  | recovery_response(nonce: Nonce, snapshot: Snapshot?)

// `view` is the view that the sender was in, or 0 if it was recovering.
pub data Packet { from: NodeId, to: List<NodeId>, view: View, message: Message }

pub fn primary_of(view: View, node_count: NodeCount) -> NodeId { view % node_count }

pub fn is_majority(count: Size, node_count: NodeCount) -> Bool { count > node_count / 2 }

expect [0, 1, 2, 3, 4].map(view => primary_of(view, 3)) == [0, 1, 2, 0, 1]
expect is_majority(2, 3) and not is_majority(1, 3) and not is_majority(2, 4) and is_majority(1, 1)
