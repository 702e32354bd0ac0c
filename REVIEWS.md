# Reviews

## 2027-01-06, of a161166

One bug, which holds answers up. No wrong answer, lost item or panic was found.

### Bug: a failover takes 102 s on a network that has been perfect for a minute

Run this with `--seed 5`:

    push 1 a
    loss 99%
    wait 300s
    loss 0%
    delay 1ms
    push 2 b
    wait 60s
    crash 2
    pop

**The right answer** is `pop -> b (priority 2)`, and exit code 0. Two of the three nodes have their
memory and can talk, and NOTES.md's rule 7 says that requests are then answered, "however many packets
were lost before". NOTES.md allows the first view change after such a spell "seconds", until a view
"runs for a while". This is the second, and the view had run for a minute with no loss.

**The program** prints `370.074  pop -> never answered` and exits with 1. Ten seconds after their
primary's crash, nodes 0 and 1 are both still "a backup in view 20". With `wait 200s` added, the pop
is answered at 462.524, which is 102 s after the crash. A failover usually takes about 0.2 s.

It isn't one odd seed. Crashing whichever node is the primary, over seeds 1 to 100:

| The spell of loss | The calm after it | Failovers of over 10 s | The longest |
|-|-|-|-|
| 99% for 3600s | 60s | 43 | 205 s |
| 99% for 300s | 60s | 40 | 102 s |
| 99% for 60s | 10s | 78 | 26 s |
| 95% for 300s | 10s | 2 | 13 s |
| 90% for 300s | 1s | 0 | 3 s |
| 99% for 300s | 600s | 0 | 0.2 s |
| 100% for 300s | 10s | 0 | 0.2 s |

### For the owner to decide

Each of these was seen. They aren't counted as bugs, as README.md or NOTES.md allows them, or an
owner might.

1. **A job that's leased survives its cancel.** `push 5 taxes`, `ann: take 1s`, `wait 200ms`,
   `cancel taxes`, `wait 2s` and `pop` gives `removed 0 items`, and then pops taxes. The ticket says
   "every item of that name", and NOTES.md has this as its open question. The answer is the same as
   for a job that's gone, so nothing tells the user to cancel again.
2. **While views keep changing, a silent worker's item doesn't come back.** `push 1 a`, `take 60s`,
   `loss 50%`, `wait 3600s` and `pop` gives `none free (1 leased)`. The queue answers, but a lease of
   a minute has lasted an hour. At `loss 40%` the item does come back.
3. **A run can give up on a healthy queue.** `loss 0%`, `delay 1300ms` and `ann: push 1 a` ends after
   5 s with "never answered", and exit code 1.
4. **Some large runs take a minute or more,** in real time:
   - 500 cancels on 50,000 items take about a second, as README.md says, with 3 nodes and short
     names. They take 7 s if the names share their first 200 bytes. With `nodes 255` the run takes
     102 s, where the pushes alone take 23 s, and 1.8 GB. The ticket asks for seconds.
   - With 300 restarts after those cancels, 3 nodes take 62 s. With pops for the cancels, it's 5 s.
   - Ten pops take 90 s with `nodes 255`, after 128 of the nodes are restarted at once.
   - A simulated day takes 6 s, even if nothing happens.

The gaps about stopping behave as they're described, and gave no wrong answer: "may stop" for ever,
and a recovery from responses that are 100 s old.

### What was tried

- The 21 given cases and README.md's three examples, which all match.
- 20,000 random scripts, with 1 to 9 nodes, four clients, every request and every fault. A separate
  model found, for each, one order of requests that gives every answer and ends no lease early. Each
  request was reported once, the exit code was right, and none that was made after "has stopped" was
  answered. Wherever a majority had its memory, the queue drained after 90 s of a perfect network.
- Odd text: a byte order mark, CRLF, tabs, Unicode spaces and accents, control characters, names that
  look like commands or comments, the limits of each number, bad arguments, and the report as a script.
- Leases of 1ms to 1s, begun at each point of a tick. All ran out within 50 ms of their time.
- Spells of up to 100% loss or 5 s of delay, with and without a crash afterward.
- A million requests, 50,000 leases through a partition, 500 clients that cancel during a failover,
  and 127 of 255 nodes crashed or restarted. The one cell of README.md's table of memory that was
  tried, `restart 0` at 2s, is right if half of the requests are pops. If all are pushes, it's 66 MB.

## 2027-01-07, of d636413

This review looked where the last one didn't. It found two bugs, which cost memory and time, and no
wrong answer, lost item or panic. The code hasn't changed, so the slow failover above is still open.

### Bug 1: with long names, memory grows in step with the delay

Here 2,000 clients each push a name of 4,000 bytes, which is 8 MB in all:

    python3 -c "
    print('delay 2s')
    for i in range(2000): print(f'c{i}: push 1', 'x' * 4000)
    print('wait 120s')" | /usr/bin/time -f '%M KB' tmp/main > /dev/null

**The right result** is about as much memory as at `delay 1ms`, which is 52 MB. NOTES.md's rule 12
says "A slower network costs me time, and not memory in proportion", which was a ticket's "must
hold". Names have no limit, and README.md gives 190 MB for 50,000 clients at this delay.

**The program** takes 954 MB. Every request is answered. This is the peak in MB, for other delays
and other crowds:

| Requests at once | 1ms | 200ms | 1s | 2s | 4s |
|-|-|-|-|-|-|
| 2,000 pushes of 4,000 bytes | 52 | 146 | 509 | 954 | 1,056 |
| 2,000 pushes of 1,000 bytes | 16 | 43 | 148 | 268 | 294 |
| 500 pushes of 20,000 bytes | 60 | 180 | 616 | 1,158 | 2,252 |
| 200 pushes of 10,000 bytes, with `nodes 9` | 25 | 92 | 358 | 690 | 1,351 |
| One push of 1,000,000 bytes | 6 | 19 | 67 | 127 | 237 |
| 2,000 pops of 4,000 bytes, pushed before the delay was set | 56 | 91 | 209 | 357 | 389 |

With 2,000 takes or cancels in place of those pops, it stays under 100 MB.

### Bug 2: under heavy loss, a run's real time grows with the square of its requests

This has 100,000 requests, and the queue never holds more than one item:

    { echo 'loss 60%'
      awk 'BEGIN { for (i = 0; i < 50000; i++) print "push 1 job" i "\npop" }'
    } | /usr/bin/time -f '%e s' tmp/main > /dev/null

**The right result** is a run of seconds. Twice the requests take twice the simulated time and twice
the views, so they should take about twice the real time. README.md says that a million requests
take about 4 s, and doesn't warn that loss changes this. Trying loss is what the command is for.

**The program** takes 115 s, though its answers are right. Each doubling takes four times as long:

| Network | Requests | Simulated time | Views started | Real time |
|-|-|-|-|-|
| `loss 60%` | 25,000 | 8,352 s | 5,624 | 6 s |
| `loss 60%` | 50,000 | 16,653 s | 11,259 | 26 s |
| `loss 60%` | 100,000 | 33,508 s | 22,741 | 115 s |
| `loss 50%` | 100,000 | 18,365 s | 2,953 | 14 s |
| `loss 50%` | 400,000 | 73,453 s | 11,781 | 288 s |

It needs no requests during the loss. 200,000 on the default network, and then `loss 60%` and
`wait 3600s`, take 60 s. With that hour ahead of the requests, the run takes 1 s, and has as many
views. At `loss 30%`, 400,000 requests take only 4 s.

### For the owner to decide

1. **A silent worker's item can stay away with no unusual loss.** `push 1 a`, `take 600s`,
   `delay 1ms 300ms`, `wait 3600s` and `pop` gives `none free (1 leased)`, after 48 views. README.md
   allows this while views keep changing. But NOTES.md says that they do so where delays differ "by
   a second or more", and here it's 300 ms.
2. **A script whose lines end in a lone CR is read as one line,** with no warning.
   `push 1 a\rpush 2 b\rpop\r` pushes the one name "a push 2 b pop", and exits with 0. If such a
   script begins with a comment, nothing is run. Few tools write those files today.

### What was tried

- 6,000 random scripts, with 3 to 15 nodes, and with restarts and partitions timed to fall inside
  view changes and recoveries. Wherever a majority kept its memory, all was answered, and each running
  node's final counts of items and leases were what the answers add up to. A `status` after every
  line changed nothing else. The 3,000 without `cancel` printed exactly what the program did before
  that ticket (786ad95).
- A restart of the primary on a network that *stays* bad: 3, 4, 9 and 21 nodes, up to 80% loss, and
  up to 4 s of delay, steady or uneven. In all 240 runs the node recovered and all was answered.
- Two million requests and then a crash of every node, 500,000 renews of one lease, 100,000 requests
  at `delay 0ms` with `duplication 100%`, 20,000 clients on 21 nodes, 255 idle nodes at `delay 10s`,
  and `status` at each millisecond after 128 of 255 nodes were restarted.
- A script through a link, a broken link, a folder, an empty file, a pipe that pauses inside a
  character, closed input, and output to a full disk. Clients named after commands, and numbers
  written in other ways.

README.md's list of what's proved wasn't checked again, as the issue said to skip that.
