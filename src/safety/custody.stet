// What a worker and an item's owner rely on, of any history and whatever entry comes next. Nothing
// calls these. Each node's queue is proved to be `jobs_after` its history.
import ../queue { Item, Job }
import ../service { Entry, is_repeat, jobs_after }

// A job has one lease at most, by its type. This is the other way round.
pub proof fn no_client_holds_two(history: [Entry]) {
  spec jobs = jobs_after(history)
  claim every later in 0..jobs.size {
    every earlier in 0..later {
      jobs[later].lease is none or jobs[later].lease?.client != jobs[earlier].lease?.client
    }
  }

  if not history.is_empty() { no_client_holds_two(history[..history.size - 1]) }
}

// Nothing touches my leased item but my own done, release or renew, or that very lease's expiry.
pub proof fn a_lease_is_kept(history: [Entry], entry: Entry, job: Job) {
  require jobs_after(history).has(job)
  claim if job.lease is some(mine) {
    jobs_after(history + [entry]).has(job) or match entry {
      :request(request) =>
        request.client == mine.client and request.operation is :done | :release | :renew(_)
      :expiry(lease) => lease.hold() == mine
    }
  }
}

spec fn items_after(history: [Entry]) -> [Item] { jobs_after(history).map(job => job.item) }

// Only a push adds an item. A pop removes at most one that's free, a done at most the client's own,
// and a cancel the free ones of its name. All the others stay, in their order.
pub proof fn an_item_stays(history: [Entry], entry: Entry) {
  spec jobs = jobs_after(history)
  spec before = items_after(history)
  spec after = items_after(history + [entry])
  claim if entry is :request(request) and not is_repeat(history, request) {
    match request.operation {
      :push(item) => after == before + [item]
      :pop => after == before
        or any at in 0..jobs.size { jobs[at].lease is none and after == before.without(at) }
      :done => after == before or any at in 0..jobs.size {
        jobs[at].lease?.client == request.client and after == before.without(at)
      }
      :cancel(name) => after
        == jobs.filter(job => job.item.name != name or job.lease is not none).map(job => job.item)
      :take(_) | :release | :renew(_) => after == before
    }
  } else {
    after == before
  }
}
