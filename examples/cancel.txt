push 5 taxes
push 1 laundry
push 3 taxes
take 1s

# One of the two is leased, so this removes only the other.
cancel taxes
release
cancel taxes
pop
wait 100ms
