import random
import ./queue { Item }
import ./samples { pushing }
import ./script

type Word = tea | taxes | pop

// The script's reader is the judge, so a slip in the wording can't change what a request means.
test "the request beside an answer reads back as the one that was answered" (
  client: Word?,
  item: (Int, Word, Word)?,
  answer_priority: Int,
) {
  name: Text? = client.map(word => copy word.name)
  operation: Operation = if item is some((priority, first, second)) {
    pushing("{first} {second}", priority)
  } else {
    :pop
  }

  given: Answer = :popped(Frozen.of(Item { priority: answer_priority, name: "other" }))
  (asked, told) = happening(:answered(name, operation, given)).cut_text(" -> ")
  expect script.parse(asked).commands == [:request(name, operation)]
  expect told == "other (priority {answer_priority})"
}

// The number that comes before this word, or 0 if the line doesn't have the word.
fn number_before(noun: Str, text: Str) -> Int {
  words = text.words().list()
  at = words.find_where(word => word.starts_with(noun)) else return 0
  words[at - 1].to_int() else panic("a noun follows its number")
}

// Every request has been answered when this looks, so a reader knows how many items there are.
test "a primary or a recovered node shows the true count, give or take what it says is pending" {
  node_count = each(3..=5)
  for seed in 0..20 {
    var rng = random.new(seed), world = Simulation(node_count, seed), size = 0
    for _ in 0..20 {
      is_push = rng.chance(0.6)
      world.run(:request(none, if is_push { pushing("a") } else { :pop }))
      size = if is_push { size + 1 } else { max(size - 1, 0) }
      world.run(:restart([rng.below(node_count)]))
      world.settle()

      lines = world.take_events().map(event => event_line(event)) + status_lines(world)
      shown = lines.filter(text => text.contains("recovers") or text.contains("is the primary"))
      expect shown.size == 2
      for text in shown {
        expect (number_before("item", text) - size).abs() <= number_before("request", text)
      }
    }
  }
}

test "a lease's time is in seconds if that's a whole number, and large counts have commas" {
  expect [1, 999, 1000, 1500, 2_000_000].map(term => request(none, :renew(Term(term))))
    == ["renew 1ms", "renew 999ms", "renew 1s", "renew 1500ms", "renew 2000s"]
  expect contents(Contents { items: 3, leased: 1, pending: 1 })
    == "3 items (1 leased) and 1 request pending"
  expect contents(Contents { items: 2000, leased: 1000, pending: 0 })
    == "2,000 items (1,000 leased)"
  expect answer(:none_free(1000)) == "none free (1,000 leased)"
}

expect [0, 1, 1200].map(count => answer(:removed(Size(count))))
  == ["removed 0 items", "removed 1 item", "removed 1,200 items"]
