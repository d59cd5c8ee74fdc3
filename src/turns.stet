// A kind of route whose transactions run one at a time, in the order that they arrived.
//
// Two calls that release whole manuals conflict even if the manuals differ, since the database
// keeps only a rough record of which releases each has read. Left to race, one can lose every time
// and be refused. No rule depends on the turns, which copies of the server don't share.
import error
import json
import semaphore { Semaphore }
import tasks
import type_parts
import server/db { Tx }
import server/http { Input, Response, SignedIn }
import server/marks
import server/repeats
import server/verbs { Caller }
import ./access { Editor }

pub locked port Turns = Semaphore

// Like `router.change` for an editor, but a request waits for its turn before it takes a
// connection.
pub fn change<A: record of Input>(
  edit router: http.Router<Text>,
  route: Route<A>,
  handler: pure fn(
    Editor,
    edit Tx,
    ..A,
  ) -> Response fails error.Error | json.Error allowing marks.InTx,
) {
  from handler

  router.writes(route.planned, call => {
    key = repeats.key_sent(call)
    semaphore.with_permit(Turns, () => {
      verbs.change_once<http.Router<Text>, Editor, A, Response>(
        call,
        key,
        :optional,
        (editor, tx) => { handler(editor, edit tx, ..call.inputs<A>()) },
      )
    }) catch tasks.CancelReason(_) {
      fail error.new(503, code: "busy")
    }
  })
}

// A method and a path. A is what its handler reads from the request.
pub type Route<A> { planned: read http.Planned<http.Writes, SignedIn<Text>> }

pub Route<A: record of Input> is FromLiteral<()> {
  fn plan(pieces: [Str], _known: [type_parts.Nothing?]) -> http.Planned<http.Writes, SignedIn<Text>>
      fails type_parts.Refused {
    http.plan<http.Writes, Text, SignedIn<Text>>(
      pieces[0],
      Editor.checks,
      http.taken_by<A>,
      role: Editor.role,
    )
  }

  fn fill(plan: http.Planned<http.Writes, SignedIn<Text>>, .._holes: ()) -> Route<A> {
    Route { planned: plan }
  }
}
