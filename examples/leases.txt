push 5 taxes
ann: take 1s
wait 200ms

# Ann has the only item, and then she goes silent. Once her second is up, it's free again.
pop
status
wait 1s

bob: take 500ms
bob: renew 2s
wait 1s
bob: done
ann: done
