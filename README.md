# Queue Without Disks

This is a priority queue for teams that need to keep jobs safe on machines that have no disks. Several
machines, called *nodes*, each hold a copy of the queue in memory. A crash wipes a node completely,
so it has to relearn the queue from the others before it counts again. The queue carries on while a
*majority*, which is more than half of the nodes, has its memory and can talk. If a majority forgets
at once, the queue stops, and never pretends to be empty.

The nodes agree by a protocol called Viewstamped Replication. One node, the *primary*, takes the
clients' requests and puts them in order in a *log*, which the others, its *backups*, copy. A request
is *committed* once the primary knows that a majority holds it, and that's when it takes effect. One
primary's turn is called a *view*. When a primary goes silent, the others start a later view, which
is called a *failover*. The role rotates, so with three nodes, node 0 leads views 0, 3, 6 and so on.

The program lets you try those rules. It plays a script of requests and faults on simulated nodes,
over a simulated network that loses, duplicates and delays packets, and reports what happened.

## Running it

From the project's top folder, build the program and give it a script:

    stet build
    tmp/main examples/tour.txt

That script pushes three jobs, each with a priority and a name, and then wipes some nodes:

    push 1 laundry
    push 5 taxes
    push 5 dentist

    # The primary forgets everything. Node 1 takes over, and node 0 relearns the queue.
    restart 0
    pop
    wait 100ms

    # Two of the three forget at once. The queue stops, and doesn't say that it's empty.
    restart 1 2
    pop

The program prints this report, in which each line begins with the simulated time in seconds:

      0.000  view 0 starts, with node 0 as primary
      0.020  push 1 laundry -> ok
      0.046  push 5 taxes -> ok
      0.098  push 5 dentist -> ok
      0.098  node 0 crashes and loses its memory
      0.098  node 0 restarts and begins to recover
      0.207  view 1 starts, with node 1 as primary
      0.220  node 0 recovers into view 1, with 3 items
      0.452  pop -> taxes (priority 5)
      0.552  node 1 crashes and loses its memory
      0.552  node 1 restarts and begins to recover
      0.552  node 2 crashes and loses its memory
      0.552  node 2 restarts and begins to recover
      5.552  pop -> no answer yet
     10.552  pop -> never answered
     10.552  node 0 is waiting for view 2 to start, with 2 items
     10.552  node 1 is recovering
     10.552  node 2 is recovering
     10.552  the queue has stopped: memory is lost on 2 of 3 nodes

The first pop gives taxes, which is the older of the two jobs with the highest priority, although the
primary that accepted it has been wiped. The second pop is never answered, so this run exits with 1.

The program exits with 0 if every request was answered, with 1 if one wasn't, and with 2 if the script
can't be read or has a mistake. With no file, it reads standard input. `--seed N` chooses what the
network does, and the same seed always gives the same run.

## Scripts

A script has one command on each line.

| Line | What it does |
|-|-|
| `nodes 5` | Sets the cluster's size, from 1 to 255. It has to come first, and the default is 3. |
| `push 7 some name`, `pop` | Sends a request, and waits for the answer. A larger priority goes first. |
| `take 2s`, `done`, `release`, `renew 2s` | Does the same with a request about a lease. See below. |
| `cancel some name` | Does the same with a request to remove the items of that name. See below. |
| `ann: push 7 name`, `ann: pop` | Hands any of those requests to the client `ann`, and doesn't wait. |
| `crash 0 2` | Wipes these nodes and switches them off. They're numbered from 0. |
| `restart 0 2` | Switches them on, to recover. One that's running crashes first. |
| `partition 0 1`, `heal` | Cuts these nodes off from all the others, or ends every partition. |
| `loss 10%`, `duplication 5%`, `delay 1ms 10ms` | Changes the network. These are the defaults. |
| `wait 250ms`, `wait 3s` | Lets time pass. |
| `status` | Describes each node. The end of a run does so too. |

A wait for an answer lasts 40 times the longest delay in force, but at least 5 s and at most 600 s,
and an answer to any client starts it again. If it runs out for the script's own request, the report
says "no answer yet", and the script goes on. The request is still sent, so it may be answered later.
After the last line, the run goes on until all is answered and every running node has recovered, or
until that wait runs out. A request that's then "never answered" may still have taken effect.

A word that begins with `#` starts a comment, except after a push's priority or after `cancel`. There
a comment begins only at a word that is `#` alone, and any other word is part of the name. So
`push 1 a #note` pushes "a #note", `push 1 a # note` pushes "a", and `cancel #7` cancels "#7". A named
client's request is read the same way, and one with no name before its comment is a mistake.

A node "with 2 items and 1 request pending" has 2 items in its queue, and holds one more request that
it doesn't yet know to be committed. That request may have been answered already. Leased items count
too, as in "with 3 items (1 leased)".

While no majority has its memory, `status` adds a line. "The queue has stopped" is for good. "The
queue may stop" means that it isn't certain, as what was sent before a crash may let a node recover.

## Leases

A pop takes a job away for good, even if its worker then dies. A take only borrows it. A client
holds one lease at most, and an item that nobody holds is free.

| Request | What it does | Answer |
|-|-|-|
| `take T` | Leases the item that `pop` would give, for the time T. | `taxes (priority 5, attempt 1)` |
| `done` | Removes the client's leased item for good. | `ok` |
| `release` | Frees it at once. | `ok` |
| `renew T` | Starts the lease's time again as T, whether that's longer or shorter. | `ok` |

T is written as for `wait`, and is at least 1ms. The attempt is how many takes have been given that
item. A client that holds nothing gets `no lease` for the last three, and one that holds a lease gets
`already holding taxes` for a take, though it may still push and pop. A pop or a take passes over
leased items, and answers `none free (2 leased)` if there are no others. A freed item keeps its
priority and its age. This is examples/leases.txt:

    push 5 taxes
    ann: take 1s
    wait 200ms

    # Ann has the only item, and then she goes silent. Once her second is up, it's free again.
    pop
    status
    wait 1s

    bob: take 500ms
    bob: renew 2s
    wait 1s
    bob: done
    ann: done

It prints:

      0.000  view 0 starts, with node 0 as primary
      0.020  push 5 taxes -> ok
      0.046  ann: take 1s -> taxes (priority 5, attempt 1)
      0.292  pop -> none free (1 leased)
      0.292  node 0 is the primary of view 0, with 1 item (1 leased)
      0.292  node 1 is a backup in view 0, with 1 item (1 leased) and 1 request pending
      0.292  node 2 is a backup in view 0, with 1 item (1 leased) and 1 request pending
      1.314  bob: take 500ms -> taxes (priority 5, attempt 2)
      1.339  bob: renew 2s -> ok
      2.318  ann: done -> no lease
      2.355  bob: done -> ok
      2.355  node 0 is the primary of view 0, with 0 items
      2.355  node 1 is a backup in view 0, with 0 items
      2.355  node 2 is a backup in view 0, with 0 items

A lease's time counts from when its take, or its latest renew, is committed. Then it runs out, which
prints no line, and until it has, the holder can still finish, release or renew. With no loss,
`delay 1ms` and one primary serving, it runs out within 50 ms of its time. That needs a majority, so
a cut-off primary or a stopped queue frees nothing. Nodes share no clock, so whichever is primary
counts T from when it first knew that the take or the renew was committed, however many views ago. A
restarted node counts from its recovery. If that time is up when a view starts, the lease runs out
then. So a failover may lengthen a lease, but never shortens or loses one. The end of a run doesn't
wait for leases.

## Canceling

`cancel NAME` removes every free item of that name for good, whatever its priority and whoever pushed
it, and answers how many: `removed 0 items`, `removed 1 item` or `removed 1,200 items`. The whole name
has to match, capitals included, and runs of spaces become one. The other items keep their priority
and age. An item of that name that's pushed afterward is a new job, and stays.

**A cancel leaves a leased item alone,** and doesn't count it, since its holder was promised the whole
of its time. If it's released or its lease runs out, it can be given out again, so cancel it again
then. This is examples/cancel.txt:

    push 5 taxes
    push 1 laundry
    push 3 taxes
    take 1s

    # One of the two is leased, so this removes only the other.
    cancel taxes
    release
    cancel taxes
    pop
    wait 100ms

It prints:

      0.000  view 0 starts, with node 0 as primary
      0.020  push 5 taxes -> ok
      0.046  push 1 laundry -> ok
      0.098  push 3 taxes -> ok
      0.104  take 1s -> taxes (priority 5, attempt 1)
      0.124  cancel taxes -> removed 1 item
      0.140  release -> ok
      0.174  cancel taxes -> removed 1 item
      0.192  pop -> laundry (priority 1)
      0.292  node 0 is the primary of view 0, with 0 items
      0.292  node 1 is a backup in view 0, with 0 items
      0.292  node 2 is a backup in view 0, with 0 items

## What's proved

The compiler proves these rules for any number of nodes, and whatever is lost, delayed, duplicated or
wiped. They say that no answer is wrong, and not that an answer comes: a queue that has stopped gives
none of its items to a later request. They cover a run from the script as it was read to the events
that the report is given. `stet prove --thorough` checks them.

**Requests**

- No two nodes disagree about what's committed, and nothing that's committed is ever undone.
- Nothing is committed but a request that the script handed to that client, unchanged, or a
  primary's word that a lease's time is up.
- A request takes effect at most once, however often it's sent again.
- A request that's first sent after another was answered is never committed ahead of it. A client
  sends each of its own only once the one before has been answered.
- Every answer is what one queue would give if it ran all that's committed in order. So a pop or a
  take gives the free item of the highest priority, the oldest on ties, and "empty" only if there's
  no item. The attempts and the other answers about leases are right too.
- An answer that goes to the report is paired with the right client and request.

**Items, leases and cancels**

- Once its push is committed, an item stays, free or leased, until one pop, its holder's `done` or a
  cancel removes it.
- No two clients hold one item, and no client holds two. But two may be working on one item, since a
  worker whose lease has run out isn't told so until it asks.
- A lease ends only by its holder's `done` or `release`, or by running out. It never runs out until
  its whole T has passed, in the simulation's time, since its take or latest renew was committed. The
  answer comes later than that commit, and on a bad network the lease may have run out by then.
- A cancel removes all the free items of its name and no others, and its count is exactly how many.
  The rest keep their order.
- No pop or take that's committed after a cancel gives an item of that name, unless the item was
  pushed later, or was leased at the time. The answer to an earlier one may still be on its way.

**Recovering and stopping**

- A recovering node sends nothing but its request to recover, so it neither acknowledges nor votes.
  It needs responses from a majority, and ignores any to a request from before its last crash.
- If the nodes that one `crash` or `restart` names, with those that are down, make half or more, the
  queue stops: none of them ever recovers, and the run ends by finding that it has stopped. Any other
  node that's still recovering doesn't count here, since it may have heard enough to finish.
- After a stop, nothing is committed or answered that hadn't reached a node before it. A request
  that had may still be answered, and a lease may still run out if a primary had already logged that.
- If `status` finds that the queue has stopped, it really has, and for good.

The rules rest on three things, which are proved of the simulation, and which real machines would
have to provide: no packet is forged, the tag on a node's request to recover rises with each restart,
and the ticks by which a node times leases are at least 10 ms apart.

## What's only tested

`stet test --thorough --scripts` checks these on examples and random runs, and no proof covers them.

- Requests do get answered and nodes do recover, while a majority remembers and can talk. The proofs
  would allow a cluster that never does anything.
- A failover on the default network takes a second at most, whichever minority fails and however many
  have before. The same goes after a spell of loss or delay, once a primary has served for 10 s with
  no loss at `delay 1ms`.
- A silent worker's item does come back, however often the view changes, and within 50 ms on a
  perfect network.
- Every answer is reported, and only once, and the exit code says if any is missing.
- The report has the right words, and the right counts of items, leases and pending requests.
- "May stop" gives way to "has stopped" or to a recovery, except in the case under Limits.
- Scripts are read as described above. So a name is proved to come back as it was read, but that it's
  read whole is only tested.
- Clients ask again on time, the network keeps to its rates, and a wait for an answer lasts as long
  as it should.
- Large runs stay within bounds on their memory and time.
- Nothing panics.

## Limits

**The queue**

- The nodes run only in the simulation. The program has no way to put them on real machines.
- A cluster has 255 nodes at most, because a failover has every node tell every other.
- A recovering node needs to hear from a majority, and doesn't count itself. So the queue stops when
  half of an even cluster is wiped, and a cluster of 1 or 2 survives no crash.
- A backup that returns from a partition can depose a healthy primary, as after `partition 2`,
  `wait 200ms` and `heal`.
- After a long spell of heavy loss or delay, a failover can take minutes of simulated time, until a
  primary has served for 10 s on a good network.
- Where delays differ by 300 ms or more, views go on changing, with requests answered in between.

**Scripts and reports**

- Loss doesn't lengthen the wait for an answer, so a healthy queue can outlast it. After `loss 95%`,
  `push 1 a` is reported as "never answered".
- `status` says "may stop" for ever of a dead queue whose deposed primary has outlived all the nodes
  that knew of a later view, as after `partition 0`, `pop`, `restart 1`, `wait 50ms`, `restart 2` and
  `heal`. Nothing is answered there, just as if it said "has stopped".
- A line ends with LF or CR LF. A lone CR doesn't end one, and counts as a space.
- Control characters in a name are printed as they are.
- Output that can't be written, as on a full disk, gives exit code 101.

**Memory and real time**

- The log is never trimmed, so memory grows with the requests. A million take about 4 s and 280 MB.
- An idle simulated day takes about 6 s.
- Ten pops after 128 of 255 nodes restart take about 80 s.
- A cancel looks at every free item, on each node, so 500 of them on a queue of 50,000 take about a
  second. Each recovery runs every cancel again, so 300 restarts after those take about a minute.
- When a slow network is crowded, clients and nodes repeat themselves less often, to save memory.
  That costs simulated time, above all in a large cluster with uneven delays. At `delay 1ms 2s`, a
  failover of 255 nodes takes 76 simulated seconds.
- Heartbeats, by which a primary shows that it's alive, are never held back. So they take a little
  memory for each second of delay, about 0.1 MB with 3 nodes.

## What large runs take

50,000 clients that each hold a lease through `wait 600s` take about a second and 135 MB.

A failover, a recovery or a backup that's behind has the log sent again and again until it gets
through, but those packets share one copy of it. This is the peak after 100,000
requests, for a change of delay, then the line on the left, `pop` and `wait 120s`:

| Delay | 1ms | 200ms | 1s | 2s |
|-|-|-|-|-|
| `restart 0` | 37 MB | 37 MB | 37 MB | 37 MB |
| `crash 0` | 33 MB | 33 MB | 33 MB | 33 MB |
| `restart 2` | 38 MB | 37 MB | 37 MB | 39 MB |

At `delay 2s`, 50,000 clients at once take 155 MB, and a failover of 255 nodes takes 56 MB.

All the copies of a request or an answer share its name, though each node's queue has its own. So
2,000 clients that push or pop names of 4,000 bytes take 36 MB at `delay 1ms`, and 64 MB or less at
`delay 4s`.

A failover reads only the part of the log that a node hasn't committed. So 100,000 requests at
`loss 60%`, which go through over 20,000 views, take about 2 s.

## Where things are

| In src/ | What's there |
|-|-|
| node.stet, with ticking, view_change and recovery | The rules that a node follows. They touch no clock and no network. |
| protocol.stet, excerpt.stet | The nodes' messages, and the shared copy of a log that they carry. |
| log.stet, service.stet, queue.stet | A node's log, the running of its committed entries, and the queue itself. |
| alarms.stet | How each node times the leases, so that the primary can log their expiries. |
| patience.stet, heartbeats.stet | When to give up on a primary, and how nodes find that the network has mended. |
| simulation.stet, cluster.stet, network.stet, client.stet | The simulated world. |
| outlook.stet | Whether the queue has stopped. |
| main.stet, script.stet, report.stet | The command, the reading of scripts, and the report's words. |
| safety/ | The argument for the claims. |
| runs/ | The tests of the whole tool, with a file for each subject. |

The claims stand beside the code that they're about, chiefly in simulation.stet and cluster.stet. In
safety/, custody.stet and timing.stet have those on leases and cancels, and finality.stet puts those
on stopping together. To follow the argument, start at chronicle.stet, which joins the proofs about
one step of a node. The proof that the nodes agree is in parts, which are numbered at the top of
their files.

Each x.tests has the tests of x.stet, or helpers that tests share. The scripts in test/ run the built
program, mostly on large inputs. NOTES.md has the rules that must always hold, and the finer ones
that this page leaves out.
