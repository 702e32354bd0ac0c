# Queue Without Disks

A priority queue that several nodes keep only in memory, by Viewstamped Replication. Requests go
through a primary, which is node `view % nodes`. A crash wipes a node, and it has to relearn the
queue from its peers before it counts again. The command plays a script over a lossy simulated
network, and reports the pops, views and recoveries, with the simulated time in seconds.

    stet build
    tmp/main examples/tour.txt

That plays this script:

    push 1 laundry
    push 5 taxes
    push 5 dentist

    # The primary forgets everything. Node 1 takes over, and node 0 relearns the queue.
    restart 0
    pop
    wait 100ms

    # Two of the three forget at once. The queue stops, and doesn't say that it's empty.
    restart 1 2
    pop

It prints:

      0.000  view 0 starts, with node 0 as primary
      0.020  push 1 laundry -> ok
      0.046  push 5 taxes -> ok
      0.098  push 5 dentist -> ok
      0.098  node 0 crashes and loses its memory
      0.098  node 0 restarts and begins to recover
      0.207  view 1 starts, with node 1 as primary
      0.220  node 0 recovers into view 1, with 3 items
      0.452  pop -> taxes (priority 5)
      0.552  node 1 crashes and loses its memory
      0.552  node 1 restarts and begins to recover
      0.552  node 2 crashes and loses its memory
      0.552  node 2 restarts and begins to recover
      5.552  pop -> no answer yet
     10.552  pop -> never answered
     10.552  node 0 is waiting for view 2 to start, with 2 items
     10.552  node 1 is recovering
     10.552  node 2 is recovering
     10.552  the queue has stopped: memory is lost on 2 of 3 nodes

With no file it reads standard input. `--seed N` chooses what the network does, and the same seed
gives the same run. It exits with 0 if every request was answered, 1 if not, and 2 for a bad script.

## Scripts

| Line | What it does |
|-|-|
| `nodes 5` | Sets the cluster's size, from 1 to 255. It has to come first, and the default is 3. |
| `push 7 some name`, `pop` | Sends a request, and waits for the answer. A larger priority goes first. |
| `ann: push 7 name`, `ann: pop` | Hands a request to the client `ann`, and doesn't wait. |
| `crash 0 2` | Wipes these nodes and switches them off. They're numbered from 0. |
| `restart 0 2` | Switches them on, to recover. One that's running crashes first. |
| `partition 0 1`, `heal` | Cuts these nodes off from all the others, or ends every partition. |
| `loss 10%`, `duplication 5%`, `delay 1ms 10ms` | Changes the network. These are the defaults. |
| `wait 250ms`, `wait 3s` | Lets time pass. |
| `status` | Describes each node. The end of a run does so too. |

A word that begins with `#` starts a comment, except after a push's priority. There a comment begins
only at a word that is `#` alone, and any other word is part of the name. So `push 1 a #note` pushes
"a #note", and `push 1 a # note` pushes "a". A named client's push is read the same way, and a push
with no name before its comment is a mistake.

A node "with 2 items and 1 request pending" has 2 items in its queue, and holds one more request that
it doesn't yet know to be committed. That request may have been answered already.

While no majority has its memory, `status` adds a line. "The queue has stopped" is for good. "The
queue may stop" means that it isn't certain, as what was sent before a crash may let a node recover.
It says "may stop" for ever of a dead queue whose deposed primary has outlived all the nodes that
knew of a later view, as after `partition 0`, `pop`, `restart 1`, `wait 50ms`, `restart 2` and
`heal`. Nothing is answered there either.

## What's proved

These hold for any number of nodes, and whatever is lost, delayed, duplicated or wiped. They assume
that packets aren't forged, and that the nonce which tags a node's request to recover rises with
each restart. Both are proved of the simulation.

- No two nodes disagree about what's committed, and nothing that's committed is ever undone.
- Nothing is committed but a request that the script handed to that client, unchanged.
- Every reply that a client takes is what one queue would give if it ran the committed requests in
  order. So a pop gives the highest priority, the oldest on ties, and "empty" only if it is.
- Each answer goes to the report with the client and the operation that were committed.
- A request that's first sent after another was answered is never committed ahead of it. A client
  sends each of its own only once the one before has been answered.
- A request that's sent again under the same number is run only once.
- A recovering node sends nothing but its request to recover, so it neither acknowledges nor votes.
  It heeds only responses that bear its own nonce, and needs them from a majority.
- If the nodes that one `crash` or `restart` names, with those that are down, make half or more, the
  queue stops: none of them ever recovers, and the run ends by finding that it has stopped. A node
  that was already recovering doesn't count here, since it may have heard enough to finish.
- After a stop, nothing is committed or answered that hadn't reached a node before it. A request
  that had may still be answered.
- Once `status` finds that the queue has stopped, it has, in that sense, and it's never taken back.

The claims are in src/simulation.stet, cluster.stet, node.stet, client.stet, service.stet and
queue.stet. The argument is in src/safety/, where the files on agreement number its parts, and
finality.stet puts the claims on stopping together. The proofs begin at a script that has been read,
and end at the events and the verdict that the report is given.

## What's only tested

- That requests do get answered and nodes do recover, while a majority remembers and can talk. The
  proofs would allow a cluster that never does anything. On the default network, the tests allow a
  failover one second, whichever minority fails and however many have before.
- That every answer is reported, and only once, and that the exit code says if any is missing.
- The counts of items and pending requests in the report.
- That "may stop" gives way to "has stopped" or to a recovery. It doesn't always, as said above.
- When clients ask again, the network's rates, reading scripts, and putting the report into words.
  So a name is proved to come back as it was read, but that it's read whole is only tested.
- How much memory a run takes.
- That nothing panics. A node checks at run time that a new log keeps what it has committed.

## Where things are

src/node.stet has the rules that a node follows, with view_change.stet and recovery.stet, and
protocol.stet has its messages. None of them touches a clock or a network. simulation.stet joins the
nodes to network.stet and client.stet, and outlook.stet works out whether the queue has stopped. A
view change has one more round than the paper's, and NOTES.md says why.

## Memory

The log is never trimmed, so memory grows with the requests: a million take about 4 s and 320 MB.
A view change, a recovery or a backup that's behind has the log sent again and again until it gets
through, but those packets share one copy of it (excerpt.stet). This is the peak after 100,000
requests, for a change of delay, then the line on the left, `pop` and `wait 120s`:

| Delay | 1ms | 200ms | 1s | 2s |
|-|-|-|-|-|
| `restart 0` | 45 MB | 47 MB | 47 MB | 45 MB |
| `crash 0` | 42 MB | 42 MB | 42 MB | 42 MB |
| `restart 2` | 51 MB | 45 MB | 45 MB | 48 MB |

When a slow network is crowded, the simulation has clients and nodes repeat themselves less often.
At `delay 2s`, 50,000 clients at once take 190 MB, and a failover of 255 nodes takes 63 MB. That
costs time, above all in a large cluster with uneven delays: at `delay 1ms 2s`, that failover takes
76 simulated seconds. Heartbeats are never held back, so they still take a little for each second
of delay, about 0.1 MB with 3 nodes.
