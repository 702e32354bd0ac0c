import ./model { Model }
import ./queue { Item }

type Few = Int where 0 <= it <= 2
type Step = push(Few) | pop | restart(u8) | wait(u8)

fn answers(edit simulation: Simulation) -> List<(Text?, Operation, Answer)> {
  var found = List<(Text?, Operation, Answer)>()
  for event in simulation.take_events() {
    if event.what is :answered(name, operation, answer) { found.push((name, operation, answer)) }
  }

  found
}

test "to one client, a cluster whose nodes keep restarting is one queue" (
  steps: List<Step>,
  seed: Int,
  has_five: Bool,
) {
  node_count = if has_five { 5 } else { 3 }
  var simulation = Simulation(node_count, seed), model = Model {}
  var expected = List<(Text?, Operation, Answer)>()
  for number, step in steps {
    operation: Operation = match step {
      :push(priority) => :push(Item { priority, name: "{number}" })
      :pop => :pop
      :restart(id) => {
        if 2 * (simulation.cluster.remembering() - 1) <= node_count { simulation.settle() }
        simulation.restart(Int(id) % node_count)
        continue
      }
      :wait(millis) => {
        simulation.wait(millis)
        continue
      }
    }

    simulation.request(none, operation)
    expected.push((none, operation, model.run(operation)))
  }

  simulation.settle()
  expect answers(edit simulation) == expected
  expect simulation.cluster.remembering() == node_count
}

test "clients that pop at the same time get each item once, as primaries crash under them" {
  var simulation = Simulation(3, seed: each(0..20))
  for number in 0..20 {
    simulation.request(none, :push(Item { priority: 0, name: "{number}" }))
  }

  expect simulation.wait_for(none)
  _ = simulation.take_events()

  for number in 0..24 { simulation.request("client {number % 4}", :pop) }
  for id in 0..3 {
    simulation.wait(25)
    simulation.restart(id)
    while simulation.cluster.remembering() < 3 { simulation.wait(1) }
  }

  simulation.settle()
  all = answers(edit simulation)
  names =
    all.filter_map(((_, _, answer)) => if answer is :popped(item) { copy item.name } else { none })
  expect all.size == 24
  expect names.sorted() == List<Text>.filled_by(20, number => "{number}").sorted()
}

test "a node that's down stays silent, and a request waits for a majority" {
  var simulation = Simulation(3, seed: 1)
  simulation.crash(2)
  simulation.wait(1000)
  expect simulation.cluster.remembering() == 2

  simulation.crash(1)
  simulation.request(none, :pop)
  expect not simulation.wait_for(none)
  expect simulation.now == 1000 + patience_millis
  expect simulation.unanswered() == [(none, :pop)]
}
