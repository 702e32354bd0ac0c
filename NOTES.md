# Notes

## Open questions about the spec
- **Recovery as it's usually told can lose a committed request.** A node votes for a new view,
  crashes, and relearns the *old* view from peers that haven't heard of the new one. Its vote is
  still in the network, so it supports two primaries at once. Tagging the recovery request doesn't
  prevent that. So a view change here has one more round than the paper's: the new primary first
  hears from a majority, and then asks exactly those nodes for their votes, which they give only if
  they haven't restarted in between.
- **Does what a node said before it crashed still count?** Here it does, since nobody can tell that
  it has crashed since. "A recovering node never counts" is read as: from its crash until it has
  recovered, it acknowledges nothing, votes for nothing and helps nobody else recover. So if a node
  had its peers' answers on their way when the next one crashed, it still recovers, with all the
  data, and the queue goes on.
- **Is a stop for good?** Yes. The spec gives no way to start again, and nodes without memory can't
  tell a new queue from a lost one.

## Rules that must always hold
1. Once a push or a pop has been answered, no crash, lost message or new primary undoes it, and no
   two nodes disagree about what was committed.
2. A pop gives me the item with the highest priority, and the oldest of those that tie. It says
   "empty" only if there's no item.
3. My request takes effect once, however often it's sent again. No item is popped twice.
4. A recovering node never counts toward a majority.
5. A recovering node believes only the replies to its own request, and not those from before its
   last crash.
6. If a majority loses its memory at once, the queue stops. It never pretends to be empty.
7. While a majority has its memory and can talk, requests are answered and restarted nodes recover.
