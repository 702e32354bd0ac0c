# Reviews

## 2027-01-06, of a161166

One bug, which holds answers up. No wrong answer, lost item or panic was found.

### Bug: a failover takes 102 s on a network that has been perfect for a minute

Run this with `--seed 5`:

    push 1 a
    loss 99%
    wait 300s
    loss 0%
    delay 1ms
    push 2 b
    wait 60s
    crash 2
    pop

**The right answer** is `pop -> b (priority 2)`, and exit code 0. Two of the three nodes have their
memory and can talk, and NOTES.md's rule 7 says that requests are then answered, "however many packets
were lost before". NOTES.md allows the first view change after such a spell "seconds", until a view
"runs for a while". This is the second, and the view had run for a minute with no loss.

**The program** prints `370.074  pop -> never answered` and exits with 1. Ten seconds after their
primary's crash, nodes 0 and 1 are both still "a backup in view 20". With `wait 200s` added, the pop
is answered at 462.524, which is 102 s after the crash. A failover usually takes about 0.2 s.

It isn't one odd seed. Crashing whichever node is the primary, over seeds 1 to 100:

| The spell of loss | The calm after it | Failovers of over 10 s | The longest |
|-|-|-|-|
| 99% for 3600s | 60s | 43 | 205 s |
| 99% for 300s | 60s | 40 | 102 s |
| 99% for 60s | 10s | 78 | 26 s |
| 95% for 300s | 10s | 2 | 13 s |
| 90% for 300s | 1s | 0 | 3 s |
| 99% for 300s | 600s | 0 | 0.2 s |
| 100% for 300s | 10s | 0 | 0.2 s |

### For the owner to decide

Each of these was seen. They aren't counted as bugs, as README.md or NOTES.md allows them, or an
owner might.

1. **A job that's leased survives its cancel.** `push 5 taxes`, `ann: take 1s`, `wait 200ms`,
   `cancel taxes`, `wait 2s` and `pop` gives `removed 0 items`, and then pops taxes. The ticket says
   "every item of that name", and NOTES.md has this as its open question. The answer is the same as
   for a job that's gone, so nothing tells the user to cancel again.
2. **While views keep changing, a silent worker's item doesn't come back.** `push 1 a`, `take 60s`,
   `loss 50%`, `wait 3600s` and `pop` gives `none free (1 leased)`. The queue answers, but a lease of
   a minute has lasted an hour. At `loss 40%` the item does come back.
3. **A run can give up on a healthy queue.** `loss 0%`, `delay 1300ms` and `ann: push 1 a` ends after
   5 s with "never answered", and exit code 1.
4. **Some large runs take a minute or more,** in real time:
   - 500 cancels on 50,000 items take about a second, as README.md says, with 3 nodes and short
     names. They take 7 s if the names share their first 200 bytes. With `nodes 255` the run takes
     102 s, where the pushes alone take 23 s, and 1.8 GB. The ticket asks for seconds.
   - With 300 restarts after those cancels, 3 nodes take 62 s. With pops for the cancels, it's 5 s.
   - Ten pops take 90 s with `nodes 255`, after 128 of the nodes are restarted at once.
   - A simulated day takes 6 s, even if nothing happens.

The gaps about stopping behave as they're described, and gave no wrong answer: "may stop" for ever,
and a recovery from responses that are 100 s old.

### What was tried

- The 21 given cases and README.md's three examples, which all match.
- 20,000 random scripts, with 1 to 9 nodes, four clients, every request and every fault. A separate
  model found, for each, one order of requests that gives every answer and ends no lease early. Each
  request was reported once, the exit code was right, and none that was made after "has stopped" was
  answered. Wherever a majority had its memory, the queue drained after 90 s of a perfect network.
- Odd text: a byte order mark, CRLF, tabs, Unicode spaces and accents, control characters, names that
  look like commands or comments, the limits of each number, bad arguments, and the report as a script.
- Leases of 1ms to 1s, begun at each point of a tick. All ran out within 50 ms of their time.
- Spells of up to 100% loss or 5 s of delay, with and without a crash afterward.
- A million requests, 50,000 leases through a partition, 500 clients that cancel during a failover,
  and 127 of 255 nodes crashed or restarted. The one cell of README.md's table of memory that was
  tried, `restart 0` at 2s, is right if half of the requests are pops. If all are pushes, it's 66 MB.
