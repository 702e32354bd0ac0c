// Cancels, through the whole tool.
import server/scenarios { run_command }
import ../main { expect_report, lines_with, perfect_network, with_tool }

const example: [u8] = embed "../../examples/cancel.txt"

test "the example of canceling, as README.md shows it" with scenarios {
  expected = """
      0.000  view 0 starts, with node 0 as primary
      0.020  push 5 taxes -> ok
      0.046  push 1 laundry -> ok
      0.098  push 3 taxes -> ok
      0.104  take 1s -> taxes (priority 5, attempt 1)
      0.124  cancel taxes -> removed 1 item
      0.140  release -> ok
      0.174  cancel taxes -> removed 1 item
      0.192  pop -> laundry (priority 1)
      0.292  node 0 is the primary of view 0, with 0 items
      0.292  node 1 is a backup in view 0, with 0 items
      0.292  node 2 is a backup in view 0, with 0 items
    """
  expect_report(example, expected, exit_code: 0)
}

test "a cancel withdraws a job from the middle of the queue" with scenarios {
  input = """
    push 1 laundry
    push 5 taxes
    push 3 dentist
    cancel dentist
    pop
    wait 100ms
    """
  expected = """
      0.000  view 0 starts, with node 0 as primary
      0.004  push 1 laundry -> ok
      0.008  push 5 taxes -> ok
      0.012  push 3 dentist -> ok
      0.016  cancel dentist -> removed 1 item
      0.020  pop -> taxes (priority 5)
      0.120  node 0 is the primary of view 0, with 1 item
      0.120  node 1 is a backup in view 0, with 1 item
      0.120  node 2 is a backup in view 0, with 1 item
    """
  expect_report(perfect_network + input, expected, exit_code: 0)
}

test "a cancel removes every item of its name, and none that's pushed afterward" with scenarios {
  input = """
    cancel spam
    push 2 first
    push 9 spam
    push 2 second
    push 2 spam
    push 2 third
    push -1 spam
    cancel spam
    cancel spam
    push 2 spam
    pop
    pop
    pop
    pop
    pop
    wait 100ms
    """
  expected = """
      0.000  view 0 starts, with node 0 as primary
      0.004  cancel spam -> removed 0 items
      0.008  push 2 first -> ok
      0.012  push 9 spam -> ok
      0.016  push 2 second -> ok
      0.020  push 2 spam -> ok
      0.024  push 2 third -> ok
      0.028  push -1 spam -> ok
      0.032  cancel spam -> removed 3 items
      0.036  cancel spam -> removed 0 items
      0.040  push 2 spam -> ok
      0.044  pop -> first (priority 2)
      0.048  pop -> second (priority 2)
      0.052  pop -> third (priority 2)
      0.056  pop -> spam (priority 2)
      0.060  pop -> empty
      0.160  node 0 is the primary of view 0, with 0 items
      0.160  node 1 is a backup in view 0, with 0 items
      0.160  node 2 is a backup in view 0, with 0 items
    """
  expect_report(perfect_network + input, expected, exit_code: 0)
}

test "a cancel's name is read as a push's is, and has to match whole" with scenarios {
  input = """
    push 1 fix
    push 1 Fix #7
    push 1 fix #7
    push 1 fix #70
    push 1 #7
    cancel fix   #7 # done by hand
    cancel #7
    cancel fi
    pop
    pop
    pop
    wait 100ms
    """
  expected = """
      0.000  view 0 starts, with node 0 as primary
      0.004  push 1 fix -> ok
      0.008  push 1 Fix #7 -> ok
      0.012  push 1 fix #7 -> ok
      0.016  push 1 fix #70 -> ok
      0.020  push 1 #7 -> ok
      0.024  cancel fix #7 -> removed 1 item
      0.028  cancel #7 -> removed 1 item
      0.032  cancel fi -> removed 0 items
      0.036  pop -> fix (priority 1)
      0.040  pop -> Fix #7 (priority 1)
      0.044  pop -> fix #70 (priority 1)
      0.144  node 0 is the primary of view 0, with 0 items
      0.144  node 1 is a backup in view 0, with 0 items
      0.144  node 2 is a backup in view 0, with 0 items
    """
  expect_report(perfect_network + input, expected, exit_code: 0)
}

test "a cancel leaves a lease alone, however the lease then ends" with scenarios {
  (ending, left) = each(("done", "0 items"), ("release", "1 item"), ("wait 2s", "1 item"))
  input = "push 5 a\npush 1 a\ntake 1s\n{each("", "bob: ")}cancel a\nwait 10ms\nrenew 1s\n{ending}\ncancel a\npop\n"
  with_tool(() => {
    result = run_command("", input: perfect_network + input)
    expect lines_with("cancel", result).map(line => copy line.trim_prefix("bob: "))
      == ["cancel a -> removed 1 item", "cancel a -> removed {left}"]
    expect lines_with("renew", result) == ["renew 1s -> ok"]
    expect lines_with("pop", result) == ["pop -> empty"]
  })
}

test "a cancel doesn't count a leased item, but can remove it once it has run out" with scenarios {
  input = """
    push 5 taxes
    ann: take 200ms
    wait 96ms
    cancel taxes
    wait 200ms
    cancel taxes
    pop
    wait 100ms
    """
  expected = """
      0.000  view 0 starts, with node 0 as primary
      0.004  push 5 taxes -> ok
      0.008  ann: take 200ms -> taxes (priority 5, attempt 1)
      0.104  cancel taxes -> removed 0 items
      0.308  cancel taxes -> removed 1 item
      0.312  pop -> empty
      0.412  node 0 is the primary of view 0, with 0 items
      0.412  node 1 is a backup in view 0, with 0 items
      0.412  node 2 is a backup in view 0, with 0 items
    """
  expect_report(perfect_network + input, expected, exit_code: 0)
}

test "a cancel outlives its primary, whoever pushed the items" with scenarios {
  input = """
    ann: push 5 taxes
    wait 100ms
    push 1 laundry
    push 4 taxes
    bob: cancel taxes
    wait 100ms
    crash 0
    wait 1s
    restart 0
    wait 100ms
    pop
    pop
    wait 100ms
    """
  expected = """
      0.000  view 0 starts, with node 0 as primary
      0.004  ann: push 5 taxes -> ok
      0.104  push 1 laundry -> ok
      0.108  push 4 taxes -> ok
      0.112  bob: cancel taxes -> removed 2 items
      0.208  node 0 crashes and loses its memory
      0.303  view 1 starts, with node 1 as primary
      1.208  node 0 restarts and begins to recover
      1.212  node 0 recovers into view 1, with 1 item
      1.354  pop -> laundry (priority 1)
      1.358  pop -> empty
      1.458  node 0 is a backup in view 1, with 0 items
      1.458  node 1 is the primary of view 1, with 0 items
      1.458  node 2 is a backup in view 1, with 0 items
    """
  expect_report(perfect_network + input, expected, exit_code: 0)
}

test "a cancel that's duplicated takes effect once" with scenarios {
  input = """
    duplication 100%
    push 5 taxes
    cancel taxes
    push 5 taxes
    wait 100ms
    pop
    wait 100ms
    """
  expected = """
      0.000  view 0 starts, with node 0 as primary
      0.004  push 5 taxes -> ok
      0.008  cancel taxes -> removed 1 item
      0.012  push 5 taxes -> ok
      0.116  pop -> taxes (priority 5)
      0.216  node 0 is the primary of view 0, with 0 items
      0.216  node 1 is a backup in view 0, with 0 items
      0.216  node 2 is a backup in view 0, with 0 items
    """
  expect_report(perfect_network + input, expected, exit_code: 0)
}

test "a cancel needs a majority" with scenarios {
  input = """
    push 5 taxes
    wait 100ms
    crash 1 2
    cancel taxes
    """
  expected = """
      0.000  view 0 starts, with node 0 as primary
      0.004  push 5 taxes -> ok
      0.104  node 1 crashes and loses its memory
      0.104  node 2 crashes and loses its memory
      5.104  cancel taxes -> no answer yet
     10.104  cancel taxes -> never answered
     10.104  node 0 is the primary of view 0, with 1 item and 1 request pending
     10.104  node 1 is down
     10.104  node 2 is down
     10.104  the queue has stopped: memory is lost on 2 of 3 nodes
    """
  expect_report(perfect_network + input, expected, exit_code: 1)
}
