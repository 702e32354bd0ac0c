// Puts the claims about stopping together, for a whole run. Nothing calls this.
import ../cluster
import ../script { Command }
import ../simulation { Simulation }
import ./closing { Entries }

// Whatever the script does after a stop, its report ends by saying that the queue has stopped. And
// nothing is committed, and so nothing is answered, that hadn't reached a node before the stop.
pub fn play_on_after_a_stop(edit world: Simulation, later: [Command]) {
  proved require world.cluster.has_stopped or world.cluster.has_lost_a_group()

  spec earlier = Entries { list: (old world).cluster.submitted() }
  claim world.cluster.has_stopped
  claim every entry in world.cluster.committed() { earlier.list.has(entry) }

  // So far, the lost nodes have held only what has been submitted.
  proof cluster.losing_closes_it(world.cluster)
  for command in later {
    invariant world.cluster.is_closed_after(earlier)

    world.run(command)
  }

  world.settle()
  proof cluster.closed_commits_nothing_new(world.cluster, earlier)
}
