push 1 laundry
push 5 taxes
push 5 dentist

# The primary forgets everything. Node 1 takes over, and node 0 relearns the queue.
restart 0
pop
wait 100ms

# Two of the three forget at once. The queue stops, and doesn't say that it's empty.
restart 1 2
pop
