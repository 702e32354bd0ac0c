// What a worker and an item's owner rely on, of any history and whatever entry comes next. Nothing
// calls these. Each node's queue is proved to be `jobs_after` its history.
import ../queue { Item, Job, is_canceled_by }
import ../service { Answer, Entry, Reply, is_repeat, is_right, jobs_after }

// A job has one lease at most, by its type. This is the other way round.
pub proof fn no_client_holds_two(history: [Entry]) {
  spec jobs = jobs_after(history)
  claim every later in 0..jobs.size {
    every earlier in 0..later {
      jobs[later].lease is none or jobs[later].lease?.client != jobs[earlier].lease?.client
    }
  }

  if not history.is_empty() { no_client_holds_two(history[..history.size - 1]) }
}

// Nothing touches my leased item but my own done, release or renew, or that very lease's expiry.
pub proof fn a_lease_is_kept(history: [Entry], entry: Entry, job: Job) {
  require jobs_after(history).has(job)
  claim if job.lease is some(mine) {
    jobs_after(history + [entry]).has(job) or match entry {
      :request(request) =>
        request.client == mine.client and request.operation is :done | :release | :renew(_)
      :expiry(lease) => lease.hold() == mine
    }
  }
}

spec fn items_after(history: [Entry]) -> [Item] { jobs_after(history).map(job => job.item) }

// Only a push adds an item. A pop removes at most one that's free, a done at most the client's own,
// and a cancel the free ones of its name. All the others stay, in their order.
pub proof fn an_item_stays(history: [Entry], entry: Entry) {
  spec jobs = jobs_after(history)
  spec before = items_after(history)
  spec after = items_after(history + [entry])
  claim if entry is :request(request) and not is_repeat(history, request) {
    match request.operation {
      :push(item) => after == before + [item]
      :pop => after == before
        or any at in 0..jobs.size { jobs[at].lease is none and after == before.without(at) }
      :done => after == before or any at in 0..jobs.size {
        jobs[at].lease?.client == request.client and after == before.without(at)
      }
      :cancel(name) => after
        == jobs.filter(job => job.item.name != name or job.lease is not none).map(job => job.item)
      :take(_) | :release | :renew(_) => after == before
    }
  } else {
    after == before
  }
}

proof fn canceling(jobs: [Job], name: Str) {
  spec kept = jobs.filter(job => not is_canceled_by(job, name))
  claim jobs.count(job => is_canceled_by(job, name)) == jobs.size - kept.size
  claim kept.filter(job => job.item.name != name) == jobs.filter(job => job.item.name != name)
}

// The queue shrinks by just the count that a cancel answers. It has no free item of that name left,
// and those of other names are as they were, in their order.
pub proof fn a_cancel_is_exact(history: [Entry], entry: Entry, reply: Reply) {
  require reply.position == history.size, is_right(reply, history + [entry])

  spec before = jobs_after(history)
  spec after = jobs_after(history + [entry])
  claim if entry is :request(request) and request.operation is :cancel(name) {
    reply.answer is :removed(count)
      and count == before.size - after.size
      and every job in after { job.item.name != name or job.lease is not none }
      and after.filter(job => job.item.name != name) == before.filter(job => job.item.name != name)
  }

  if entry is :request(request) and request.operation is :cancel(name) { canceling(before, name) }
}

spec fn is_pushed(entries: [Entry], item: Item) -> Bool {
  any entry in entries {
    entry is :request(request) and request.operation is :push(pushed) and pushed == item
  }
}

proof fn only_a_push_adds(history: [Entry], later: [Entry], item: Item) {
  claim if items_after(history + later).has(item) {
    items_after(history).has(item) or is_pushed(later, item)
  }

  if later.last() is some(entry) {
    only_a_push_adds(history, later[..later.size - 1], item)
    an_item_stays(history + later[..later.size - 1], entry)
  }
}

spec fn item_in(answer: Answer) -> Item? {
  match answer {
    :popped(item) | :already_holding(item) => item
    :leased(grant) => grant.item
    else => none
  }
}

// Whatever follows a cancel, nobody is given an item of its name, unless that was pushed afterward,
// or was leased at the time and so wasn't removed.
pub proof fn a_canceled_item_is_gone(history: [Entry], entry: Entry, later: [Entry], reply: Reply) {
  require reply.position > history.size, is_right(reply, history + [entry] + later)
  claim if entry is :request(request)
      and not is_repeat(history, request)
      and item_in(reply.answer) is some(item)
      and request.operation is :cancel(name)
      and item.name == name {
    is_pushed(later[..reply.position - history.size - 1], item)
      or any job in jobs_after(history) { job.item == item and job.lease is not none }
  }

  if item_in(reply.answer) is some(item) {
    only_a_push_adds(history + [entry], later[..reply.position - history.size - 1], item)
  }
}
