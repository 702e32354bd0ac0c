// Requests for tests to send.
import ./queue { Item }
import ./service { Answer, Grant, Operation, Request, Term }

pub fn item(name: Str) -> Item { Item { priority: 0, name } }

pub fn pushing(name: Str, priority: Int = 0) -> Operation {
  :push(Frozen.of(Item { priority, name }))
}

pub fn push(client: Size, number: Size, name: Str) -> Request {
  Request { client, number, operation: pushing(name) }
}

pub fn pop(client: Size, number: Size) -> Request { Request { client, number, operation: :pop } }

pub fn lease(client: Size, number: Size, term: Term) -> Request {
  Request { client, number, operation: :take(term) }
}

pub fn renew(client: Size, number: Size, term: Term) -> Request {
  Request { client, number, operation: :renew(term) }
}

pub fn granted(name: Str, attempt: Size) -> Answer {
  :leased(Frozen.of(Grant { item: item(name), attempt }))
}
