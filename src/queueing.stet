// Writes to the journal take turns, and one that's late can take seconds. If the others all waited
// in the database, they would hold the connections that every other route needs. So they wait here.
import error
import type_parts
import server/db { Tx }
import server/http { Input }
import server/marks
import server/repeats
import server/row_ids
import server/slots
import server/verbs { Caller, Outcome }

// One has its turn, and the next is ready for it.
const writes_in_database = 2

// Like `router.change`, but the request waits in the queue before its transaction begins, for up to
// the route's time limit.
pub fn change<W: Caller<Text>, A: record of Input, O: row_ids.Searchable + Outcome of db.Recorded>(
  edit router: http.Router<Text>,
  route: Route<W, A>,
  handler: pure fn(W, edit Tx, ..A) -> O fails error.Error allowing marks.InTx,
) {
  from handler

  router.writes(route.planned, call => {
    W.enter(call.by, call.request)
    key = repeats.key_sent(call)
    slots.run_when_free("journal", () => writes_in_database, forever, () => {
      verbs.change_once<http.Router<Text>, W, A, O, error.Error>(
        call,
        key,
        :optional,
        (caller, tx) => { handler(caller, edit tx, ..call.inputs<A>()) },
      )
    }) else fail error.unavailable("too many entries are waiting")
  })
}

// A method and a path, as in "PUT /entries/:id".
pub type Route<W: Caller<Text>, A> { planned: read http.Planned<http.Writes, W.By> }

pub Route<W: Caller<Text>, A: record of Input> is FromLiteral<()> {
  fn plan(pieces: [Str], _known: [type_parts.Nothing?]) -> http.Planned<http.Writes, W.By>
      fails type_parts.Refused {
    http.plan<http.Writes, Text, W.By>(
      pieces[0],
      W.checks,
      http.taken_by<A>,
      http.Takes.new(),
      W.role,
    )
  }

  fn fill(plan: http.Planned<http.Writes, W.By>, .._holes: ()) -> Route<W, A> {
    Route { planned: plan }
  }
}
