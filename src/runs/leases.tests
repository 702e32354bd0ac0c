// Takes, renews and leases that run out, through the whole tool.
import server/scenarios { run_command }
import ../main { expect_report, lines_with, perfect_network, with_tool }

const example: [u8] = embed "../../examples/leases.txt"

test "the example of leases, as README.md shows it" with scenarios {
  expected = """
      0.000  view 0 starts, with node 0 as primary
      0.020  push 5 taxes -> ok
      0.046  ann: take 1s -> taxes (priority 5, attempt 1)
      0.292  pop -> none free (1 leased)
      0.292  node 0 is the primary of view 0, with 1 item (1 leased)
      0.292  node 1 is a backup in view 0, with 1 item (1 leased) and 1 request pending
      0.292  node 2 is a backup in view 0, with 1 item (1 leased) and 1 request pending
      1.314  bob: take 500ms -> taxes (priority 5, attempt 2)
      1.339  bob: renew 2s -> ok
      2.318  ann: done -> no lease
      2.355  bob: done -> ok
      2.355  node 0 is the primary of view 0, with 0 items
      2.355  node 1 is a backup in view 0, with 0 items
      2.355  node 2 is a backup in view 0, with 0 items
    """
  expect_report(example, expected, exit_code: 0)
}

test "a leased item is passed over until it's done or released" with scenarios {
  input = """
    push 1 laundry
    push 5 taxes
    ann: take 1s
    wait 10ms
    bob: take 2000ms #slow worker
    wait 10ms
    pop
    take 1s
    wait 20ms
    status
    ann: done
    ann: done
    wait 10ms
    bob: release
    wait 10ms
    pop
    take 1s
    wait 100ms
    """
  expected = """
      0.000  view 0 starts, with node 0 as primary
      0.004  push 1 laundry -> ok
      0.008  push 5 taxes -> ok
      0.012  ann: take 1s -> taxes (priority 5, attempt 1)
      0.022  bob: take 2s -> laundry (priority 1, attempt 1)
      0.032  pop -> none free (2 leased)
      0.036  take 1s -> none free (2 leased)
      0.056  node 0 is the primary of view 0, with 2 items (2 leased)
      0.056  node 1 is a backup in view 0, with 2 items (2 leased)
      0.056  node 2 is a backup in view 0, with 2 items (2 leased)
      0.060  ann: done -> ok
      0.064  ann: done -> no lease
      0.070  bob: release -> ok
      0.080  pop -> laundry (priority 1)
      0.084  take 1s -> empty
      0.184  node 0 is the primary of view 0, with 0 items
      0.184  node 1 is a backup in view 0, with 0 items
      0.184  node 2 is a backup in view 0, with 0 items
    """
  expect_report(perfect_network + input, expected, exit_code: 0)
}

test "a client holds one lease, and can finish it at the last moment" with scenarios {
  input = """
    push 1 a #7
    take 97ms
    take 1s
    wait 88ms
    done
    wait 100ms
    pop
    wait 100ms
    """
  expected = """
      0.000  view 0 starts, with node 0 as primary
      0.004  push 1 a #7 -> ok
      0.008  take 97ms -> a #7 (priority 1, attempt 1)
      0.012  take 1s -> already holding a #7
      0.104  done -> ok
      0.208  pop -> empty
      0.308  node 0 is the primary of view 0, with 0 items
      0.308  node 1 is a backup in view 0, with 0 items
      0.308  node 2 is a backup in view 0, with 0 items
    """
  expect_report(perfect_network + input, expected, exit_code: 0)
}

test "an item whose lease runs out keeps its age, and counts its attempts" with scenarios {
  input = """
    push 5 a
    push 5 b
    ann: take 200ms
    wait 10ms
    push 5 c
    wait 300ms
    status
    bob: take 1s
    wait 10ms
    ann: done
    ann: renew 1s
    ann: release
    wait 20ms
    bob: release
    bob: take 1500ms
    bob: done
    wait 20ms
    pop
    wait 100ms
    """
  expected = """
      0.000  view 0 starts, with node 0 as primary
      0.004  push 5 a -> ok
      0.008  push 5 b -> ok
      0.012  ann: take 200ms -> a (priority 5, attempt 1)
      0.022  push 5 c -> ok
      0.322  node 0 is the primary of view 0, with 3 items
      0.322  node 1 is a backup in view 0, with 3 items
      0.322  node 2 is a backup in view 0, with 3 items
      0.326  bob: take 1s -> a (priority 5, attempt 2)
      0.336  ann: done -> no lease
      0.340  ann: renew 1s -> no lease
      0.344  ann: release -> no lease
      0.356  bob: release -> ok
      0.360  bob: take 1500ms -> a (priority 5, attempt 3)
      0.364  bob: done -> ok
      0.376  pop -> b (priority 5)
      0.476  node 0 is the primary of view 0, with 1 item
      0.476  node 1 is a backup in view 0, with 1 item
      0.476  node 2 is a backup in view 0, with 1 item
    """
  expect_report(perfect_network + input, expected, exit_code: 0)
}

test "a renew makes a lease longer or shorter" with scenarios {
  input = """
    push 1 a
    take 200ms
    wait 150ms
    renew 1s
    wait 900ms
    bob: take 60s
    wait 10ms
    renew 100ms
    wait 200ms
    bob: take 60s
    wait 10ms
    done
    wait 100ms
    """
  expected = """
      0.000  view 0 starts, with node 0 as primary
      0.004  push 1 a -> ok
      0.008  take 200ms -> a (priority 1, attempt 1)
      0.162  renew 1s -> ok
      1.066  bob: take 60s -> none free (1 leased)
      1.076  renew 100ms -> ok
      1.280  bob: take 60s -> a (priority 1, attempt 2)
      1.290  done -> no lease
      1.390  node 0 is the primary of view 0, with 1 item (1 leased)
      1.390  node 1 is a backup in view 0, with 1 item (1 leased)
      1.390  node 2 is a backup in view 0, with 1 item (1 leased)
    """
  expect_report(perfect_network + input, expected, exit_code: 0)
}

test "leases and attempts outlive their primary, and a recovering node relearns them"
    with scenarios {
  input = """
    push 2 a
    push 1 b
    ann: take 2s
    wait 10ms
    bob: take 300ms
    wait 82ms
    crash 0
    wait 1s
    restart 0
    wait 100ms
    cy: take 5s
    wait 100ms
    ann: done
    wait 100ms
    bob: done
    wait 100ms
    """
  expected = """
      0.000  view 0 starts, with node 0 as primary
      0.004  push 2 a -> ok
      0.008  push 1 b -> ok
      0.012  ann: take 2s -> a (priority 2, attempt 1)
      0.022  bob: take 300ms -> b (priority 1, attempt 1)
      0.100  node 0 crashes and loses its memory
      0.203  view 1 starts, with node 1 as primary
      1.100  node 0 restarts and begins to recover
      1.112  node 0 recovers into view 1, with 2 items (1 leased)
      1.254  cy: take 5s -> b (priority 1, attempt 2)
      1.354  ann: done -> ok
      1.454  bob: done -> no lease
      1.500  node 0 is a backup in view 1, with 1 item (1 leased)
      1.500  node 1 is the primary of view 1, with 1 item (1 leased)
      1.500  node 2 is a backup in view 1, with 1 item (1 leased)
    """
  expect_report(perfect_network + input, expected, exit_code: 0)
}

test "a new primary counts a lease's time from when it knew of the take" with scenarios {
  input = """
    push 1 a
    ann: take 1s
    wait 596ms
    partition 0
    wait 300ms
    heal
    pop
    wait 200ms
    pop
    wait 100ms
    """
  expected = """
      0.000  view 0 starts, with node 0 as primary
      0.004  push 1 a -> ok
      0.008  ann: take 1s -> a (priority 1, attempt 1)
      0.693  view 1 starts, with node 1 as primary
      0.954  pop -> none free (1 leased)
      1.158  pop -> a (priority 1)
      1.258  node 0 is a backup in view 1, with 0 items
      1.258  node 1 is the primary of view 1, with 0 items
      1.258  node 2 is a backup in view 1, with 0 items
    """
  expect_report(perfect_network + input, expected, exit_code: 0)
}

test "a take's time and a renew's both go on through two failovers" with scenarios {
  input = """
    nodes 5
    loss 0%
    duplication 0%
    delay 1ms
    push 2 a
    push 1 b
    ann: take 2s
    wait 10ms
    bob: take 1s
    wait 482ms
    bob: renew 3s
    wait 400ms
    crash 0
    wait 900ms
    crash 1
    wait 400ms
    cy: take 5s
    wait 100ms
    pop
    ann: done
    wait 100ms
    bob: done
    wait 100ms
    """
  expected = """
      0.000  view 0 starts, with node 0 as primary
      0.004  push 2 a -> ok
      0.008  push 1 b -> ok
      0.012  ann: take 2s -> a (priority 2, attempt 1)
      0.022  bob: take 1s -> b (priority 1, attempt 1)
      0.504  bob: renew 3s -> ok
      0.900  node 0 crashes and loses its memory
      1.003  view 1 starts, with node 1 as primary
      1.800  node 1 crashes and loses its memory
      1.903  view 2 starts, with node 2 as primary
      2.254  cy: take 5s -> a (priority 2, attempt 2)
      2.354  pop -> none free (2 leased)
      2.404  ann: done -> no lease
      2.504  bob: done -> ok
      2.554  node 0 is down
      2.554  node 1 is down
      2.554  node 2 is the primary of view 2, with 1 item (1 leased)
      2.554  node 3 is a backup in view 2, with 1 item (1 leased)
      2.554  node 4 is a backup in view 2, with 1 item (1 leased)
    """
  expect_report(input, expected, exit_code: 0)
}

test "a restarted node that becomes primary counts a lease's time from its recovery"
    with scenarios {
  input = """
    push 1 a
    ann: take 1s
    wait 496ms
    restart 1
    wait 100ms
    crash 0
    wait 600ms
    pop
    wait 346ms
    pop
    wait 100ms
    """
  expected = """
      0.000  view 0 starts, with node 0 as primary
      0.004  push 1 a -> ok
      0.008  ann: take 1s -> a (priority 1, attempt 1)
      0.500  node 1 crashes and loses its memory
      0.500  node 1 restarts and begins to recover
      0.512  node 1 recovers into view 0, with 1 item (1 leased)
      0.600  node 0 crashes and loses its memory
      0.703  view 1 starts, with node 1 as primary
      1.254  pop -> none free (1 leased)
      1.604  pop -> a (priority 1)
      1.704  node 0 is down
      1.704  node 1 is the primary of view 1, with 0 items
      1.704  node 2 is a backup in view 1, with 0 items
    """
  expect_report(perfect_network + input, expected, exit_code: 0)
}

test "a lease whose time is up when a view starts runs out then" with scenarios {
  input = """
    push 1 a
    ann: take 1s
    wait 946ms
    crash 0
    wait 250ms
    bob: take 5s
    wait 100ms
    ann: renew 1s
    wait 200ms
    """
  expected = """
      0.000  view 0 starts, with node 0 as primary
      0.004  push 1 a -> ok
      0.008  ann: take 1s -> a (priority 1, attempt 1)
      0.950  node 0 crashes and loses its memory
      1.053  view 1 starts, with node 1 as primary
      1.254  bob: take 5s -> a (priority 1, attempt 2)
      1.354  ann: renew 1s -> no lease
      1.500  node 0 is down
      1.500  node 1 is the primary of view 1, with 1 item (1 leased)
      1.500  node 2 is a backup in view 1, with 1 item (1 leased)
    """
  expect_report(perfect_network + input, expected, exit_code: 0)
}

test "a silent worker's item comes back while the views keep changing" with scenarios {
  (term, network) = each(("60s", "loss 50%"), ("600s", "delay 1ms 300ms"))
  with_tool(() => {
    result = run_command("", input: "push 1 a\ntake {term}\n{network}\nwait 3600s\npop\n")
    expect lines_with("pop", result) == ["pop -> a (priority 1)"]
  })
}

test "a stopped queue frees nothing" with scenarios {
  input = """
    push 1 a
    ann: take 200ms
    wait 96ms
    crash 0 1
    wait 1s
    bob: take 1s
    """
  expected = """
      0.000  view 0 starts, with node 0 as primary
      0.004  push 1 a -> ok
      0.008  ann: take 200ms -> a (priority 1, attempt 1)
      0.100  node 0 crashes and loses its memory
      0.100  node 1 crashes and loses its memory
      6.100  bob: take 1s -> never answered
      6.100  node 0 is down
      6.100  node 1 is down
      6.100  node 2 is waiting for view 1 to start, with 1 item (1 leased)
      6.100  the queue has stopped: memory is lost on 2 of 3 nodes
    """
  expect_report(perfect_network + input, expected, exit_code: 1)
}
