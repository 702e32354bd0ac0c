// One queue on one machine, written from the words of the spec and of the tickets.
import ./queue { Item }
import ./service { Answer, Grant, Operation }

pub data Kept { item: Item, holder: Size? = none, takes: Size = 0 }

// The oldest item comes first.
pub data Model { items: List<Kept> = [] }

pub fn Model.run(edit self, client: Size, operation: Operation) -> Answer {
  held = @items.find_where(each => each.holder == client)
  match operation {
    :push(item) => {
      @items.push(Kept { item })
      return :pushed
    }
    :done | :release | :renew(_) => {
      at = held else return :no_lease
      if operation is :done { _ = @items.remove(at) }
      if operation is :release { @items[at].holder = none }
      return :ok
    }
    :cancel(name) => {
      size = @items.size

      // The rules for leases outrank a cancel.
      @items.retain(each => each.holder is not none or each.item.name != name.value)
      return :removed(size - @items.size)
    }
    :take(_) => if held is some(at) { return :already_holding(Frozen.of(@items[at].item)) }
    :pop => {}
  }

  if @items.is_empty() { return :empty }
  free = @items.filter(each => each.holder is none)
  highest = free.map(each => each.item.priority).max() else return :none_free(@items.size)
  oldest = @items.find_where(each => each.holder is none and each.item.priority == highest)
    else panic("one has it")
  if operation is :pop { return :popped(Frozen.of(@items.remove(oldest).item)) }

  @items[oldest].holder = client
  @items[oldest].takes += 1
  :leased(Frozen.of(Grant { item: @items[oldest].item, attempt: @items[oldest].takes }))
}

pub fn Model.run_out(edit self, client: Size) {
  for edit each in @items {
    if each.holder == client { each.holder = none }
  }
}
