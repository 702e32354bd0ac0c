import ./queue { Item }
import ./script

type Word = tea | taxes | pop

// The script's reader is the judge, so a slip in the wording can't change what a request means.
test "the request beside an answer reads back as the one that was answered" (
  client: Word?,
  item: (Int, Word, Word)?,
  answer_priority: Int,
) {
  name: Text? = client.map(word => copy word.name)
  operation: Operation = if item is some((priority, first, second)) {
    :push(Item { priority, name: "{first} {second}" })
  } else {
    :pop
  }

  given: Answer = :popped(Item { priority: answer_priority, name: "other" })
  (asked, told) = happening(:answered(name, operation, given)).cut_text(" -> ")
  expect script.parse(asked).commands == [:request(name, operation)]
  expect told == "other (priority {answer_priority})"
}
