// The proof that nothing is made up. Every log is a copy of some primary's, and a primary adds only
// the entries that it's given.
import ../node { Node }
import ../protocol { Packet, View, Vote }
import ../service { Entry }
import ./history { History }
import ./induction { history_after, is_sound_start }
import ./ledger { Ledger }
import ./steps

// No primary has ever logged anything but these.
pub spec fn has_logged_only(ledger: Ledger, entries: [Entry]) -> Bool {
  every view: View {
    every entry in ledger.log(view) { entries.has(entry) }
  }
}

pub proof fn stepping(
  history: History,
  before: Node,
  heard: Packet?,
  after: Node,
  given: [Entry],
  submitted: [Entry],
) {
  require is_sound_start(history, before, heard, after), has_logged_only(history.ledger, submitted)
  require steps.may_become(before, heard, after), steps.logs_only(before, given, after)
  require every entry in given { submitted.has(entry) }
  claim has_logged_only(history_after(history, after).ledger, submitted)

  if after.role is :primary(_) {
    if before.role is :electing(roll, _) {
      // A new primary starts with the best vote's log, which is a copy of an earlier primary's.
      votes = steps.known_votes(before, heard)
      prove every best: Vote {
        if steps.is_best(best, votes) {
          history.ledger.is_copy(best.last_normal, best.entries.contents)
        }
      } by {
        induction.best_may_start(history, before, roll, votes, best)
      }
    }

    prove every entry in after.log.entries { submitted.has(entry) }
  }
}
