# Notes

## Rules that must always hold
1. Once a request has been answered, no crash, lost message or new primary undoes it, and no two
   nodes disagree about what was committed. A request that's sent after that takes effect after it.
2. Nothing is committed that no client asked for, except that a lease runs out. An answer is printed
   beside its own request.
3. My request takes effect once, however often it's sent again. So a pushed item stays, free or
   leased, until exactly one pop, `done` or cancel removes it.
4. A pop or a take gives me the free item with the highest priority, and the oldest of those that
   tie, with the whole name that was pushed. It says "empty" only if there's no item, free or leased.
5. No two clients hold one item at once, and no client holds two.
6. My lease never runs out before its time, whatever fails. A failover may lengthen it, but never
   shortens or loses it. Running out needs a majority, so a cut-off primary or a stopped queue frees
   nothing.
7. While no node crashes and requests are being answered, a silent worker's item comes back, however
   often the view changes.
8. A cancel removes only the free items of its name, and its count is exactly how many. So it leaves
   a leased item alone. What it removed is never given to anyone afterward, whatever fails.
9. A recovering node never counts toward a majority: it acknowledges nothing, votes for nothing and
   helps nobody else recover. It believes only the replies to its own request, and not those from
   before its last crash.
10. If a majority loses its memory at once, the queue stops for good, and never pretends to be empty.
    Once the report says that it has stopped, no request that's made later is answered.
11. While a majority has its memory and can talk, requests are answered and restarted nodes recover,
    whatever loss or delay came before, and even if the network stays bad. Once a primary has served
    for 10 s with no loss at `delay 1ms`, a failover takes a second at most.
12. A slower network costs me time, and not memory in proportion, however long my names are.

## Other rules

**Requests**
- A priority is any 64-bit whole number. Names may repeat, and runs of spaces in one become one.
- "Oldest" means the first to be committed. The requests of different clients are run in any order
  if they overlap.
- The script itself is a client, so it too holds one lease at most.
- A primary that finds a lease's time up puts that in the log, in one order with the requests. A
  renew that's ahead of it there keeps the lease, and one that's behind it gets "no lease". If a
  backup had it before a failover or a stop, it may still be committed afterward.

**Views and recovery**
- The nodes start together, in view 0, knowing that the queue is empty. Only a restart recovers.
- What a node said before it crashed still counts, and a response to a recovery never expires. After
  `restart 2`, `partition 1 2`, `wait 50ms`, `partition 2` and `restart 1`, two of three are without
  memory until a `heal`, however late, and then both recover, with all the data.
- A view change has one more round than the paper's: the new primary first hears from a majority, and
  then asks exactly those nodes for their votes, which they give only if they haven't restarted in
  between. Otherwise a node could vote, crash, relearn the *old* view, and support two primaries.
- When a view fails to start, the nodes skip the views whose primaries they didn't hear from.

**Timing**
- Nodes tick every 10 ms. One gives up on a silent primary after 100 ms, and waits twice as long
  each time, until a view starts quickly, runs for twice that wait, or has had its heartbeats
  answered within 50 ms for 5 s. A client asks again every 50 ms.
- While 250,000 things or more are on their way, clients and nodes repeat themselves only four times
  in the network's longest delay, whatever the loss. What's new still goes at once, and so does all
  that a view's primary says. That changes nothing at delays of up to 40 ms.
- A wait for an answer goes by the latest `delay` line, even if slower packets from before it are
  still on their way.

**Scripts and reports**
- A script with a mistake isn't run at all. The number in a time has to fit in 32 bits.
- Crashing a node that's down does nothing.
- The nodes that a `partition` names reach each other, even if an earlier one had parted them.
- Clients reach every node across a partition, but their packets too are lost and delayed.
- A request is answered once a majority holds it, so `status` may show the other nodes without it.
- Running out is never a "request pending", so a cut-off primary goes on showing
  `with 1 item (1 leased)`.
- The number of leased items has commas, as that of items does. An attempt and a T have none.
