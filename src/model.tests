// One queue on one machine, written from the spec's words.
import ./queue { Item }
import ./service { Answer, Operation }

pub data Model { items: List<Item> = [] }

pub fn Model.run(edit self, operation: Operation) -> Answer {
  if operation is :push(item) {
    @items.push(item)
    return :pushed
  }

  highest = @items.map(item => item.priority).max() else return :empty
  oldest = @items.find_where(item => item.priority == highest) else panic("one has it")
  :popped(@items.remove(oldest))
}
