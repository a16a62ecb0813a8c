// The ways to add a route. The library's own ignore a query name that a handler doesn't read, and
// the whole body if it reads none. These refuse the request instead, going by the handler's types.
import error
import json { Json }
import serving
import type_parts
import url
import server/db { Recorded, Tx }
import server/http { Input, Reply }
import server/marks
import server/owned
import server/repeats
import server/row_ids { Searchable }
import server/verbs { Caller, Outcome, Route, Verbs }
import ./access { Bearer }

// A list's `after` and `limit`, from the query string.
pub type Paging = owned.Wanted<100>

// ## The verbs
// Each is the library's verb of that name, with the handler's caller wrapped in a `Strict`. W is
// that caller's type, and A is a record of the handler's other inputs.

pub inline fn read<W: Caller<Bearer>, A: record of Input + Named, R: Reply>(
  edit router: http.Router<Bearer>,
  route: Route<http.Reads, Bearer, Strict<W, A>, A, R>,
  handler: exposed fn(W, ..A) -> R fails error.Error allowing serving.Traceless and marks.InRead,
) {
  from handler

  router.read(route, (by: Strict<W, A>, ..inputs) => handler(by.caller, ..inputs))
}

pub inline fn query<W: Caller<Bearer>, A: record of Input + Named, R: Reply>(
  edit router: http.Router<Bearer>,
  route: Route<http.Reads, Bearer, Strict<W, A>, A, R>,
  handler: readonly fn(W, edit Tx, ..A) -> R fails error.Error allowing serving.Reads,
) {
  from handler

  router.query(route, (by: Strict<W, A>, edit tx: Tx, ..inputs) => {
    handler(by.caller, edit tx, ..inputs)
  })
}

pub inline fn change<W: Caller<Bearer>, A: record of Input + Named, O: Searchable + Outcome of Recorded>(
  edit router: http.Router<Bearer>,
  route: Route<http.Writes, Bearer, Strict<W, A>, A, O>,
  handler: pure fn(W, edit Tx, ..A) -> O fails error.Error allowing marks.InTx,
  key: repeats.Use = :optional,
) {
  from handler

  router.change(route, (by: Strict<W, A>, edit tx: Tx, ..inputs) => {
    handler(by.caller, edit tx, ..inputs)
  }, key)
}

// ## The check

// A caller W, whose request has nothing that the inputs A would ignore. The check is part of
// admitting them, so it comes after a 401 or a 403, and before a retry is answered.
pub check Strict<W, A> { caller: W }

// What `Strict.admit` has the library read for it. That's the whole request, since it needs every
// name that was sent, and not only those that it expects.
data Asked { request: http.Request }

// It asks of a caller just what W does, and only `admit` adds anything.
pub Strict<W: Caller<Bearer>, A: record of Input + Named> is Caller<Bearer> {
  checks = W.checks
  role = W.role
  may_write = W.may_write
  fn enter(by: W.By, request: http.Request) { W.enter(by, request) }
  fn rank(self) -> Int { @caller.rank() }

  // The library only knows of this `admit`, so this does for W what the library would have done. It
  // reads the inputs that W's `admit` takes, a field at a time, and calls that. The names are
  // checked last, so that someone who may not call the route is told that first.
  fn admit(take by: W.By, asked: Asked, edit tx: W.Tx) -> Strict<W, A> {
    sent = asked.request.any_sent()
    given = W.Given { for part<F> => sent.read<F>(part.name) } catch type_parts.Unmet(_) {
      fail error.bad_request()
    }

    caller = W.admit(by, given, edit tx)
    refuse_unread<A>(sent)
    Strict { caller }
  }
}

// Reading a body as this refuses any field, in the words that the other writes use.
data NoFields is Json {}

// Fails with 400 if the query has a name that none of the inputs A reads, or if a write that takes
// no body was sent one that isn't `{}`. The library checks a body that a handler does read.
fn refuse_unread<A: record of Input + Named>(sent: http.Sent) {
  // The library also admits a caller before the body has arrived, and reading it then fails with
  // 500. That isn't a fault, and nothing is checked yet, since a 413 has to come first. The caller
  // is admitted again before any handler runs, and the check is made then.
  body = sent.body() catch error.Error { status: 500, .. } { return }

  var query_names = List<Str>(), reads_body = false
  for part<F> in A {
    if F.source is :query { query_names.extend(F.names) }
    if F.source is :body { reads_body = true }
  }

  (_, query_string) = sent.request.target().cut('?')
  for param in url.parse_query(query_string else "") {
    if not query_names.has(param.name) {
      fail error.with_field(
        error.bad_request("isn't a name that this route takes in its query", code: "unknown_name"),
        param.name,
      )
    }
  }

  if sent.request.may_write() and not reads_body and not body.is_empty() {
    _ = sent.read<NoFields>()
  }
}

// ## The names that an input reads

// The query names that an input's type takes, which the library doesn't make known. They're worked
// out when the program is built. Every input has a list, but only a query's is used.
pub trait Named { const names: List<Str> = [] }

pub owned.Wanted<most> is Named { names = ["after", "limit"] }
pub http.Later<T: Named> is Named { names = T.names }

// A record's names are its fields' own, so don't rename one in its line for `http.Query`.
every record of Named is Named {
  names = {
    var fields = List<Str>()
    for part in Self { fields.push(part.name) }
    fields
  }
}

every other type is Named {}
