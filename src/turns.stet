// A kind of route whose transactions are long, and run one at a time, in the order that they
// arrived. No rule depends on the turns, which copies of the server don't share.
//
// They run at read committed. locks.stet says why, and what that asks of a handler.
import error
import json
import semaphore { Semaphore }
import tasks
import type_parts
import server/db { ForAdmit, Tx }
import server/http { Input, Response, SignedIn }
import server/kept_replies
import server/marks
import server/repeats
import server/verbs { Caller }
import ./access { Editor }

pub locked port Turns = Semaphore

// Like `router.change` for an editor, but a request waits for its turn before it takes a
// connection. It takes that verb's steps itself, since the verb can't choose an isolation level.
//
// Check this whenever Stet is upgraded. It won't follow a change in how `router.change` admits a
// caller, claims an idempotency key or keeps a reply, and it may still compile.
pub fn change<A: record of Input>(
  edit router: http.Router<Text>,
  route: Route<A>,
  handler: pure fn(
    Editor,
    edit Tx,
    ..A,
  ) -> Response fails error.Error | json.Error allowing marks.InTx,
) {
  from handler

  router.writes(route.planned, call => {
    key = repeats.key_sent(call)
    semaphore.with_permit(Turns, () => {
      db.read_committed(tx => {
        editor =
          verbs.NoDatabase.within(edit tx, unused => Editor.admit(call.verified(), (), edit unused))
        inputs = call.inputs<A>()
        if answer_to_repeat(edit tx, key, editor) is some(first) { return first }

        response = handler(editor, edit tx, ..inputs)
        if response.status >= 400 {
          tx.rollback()
        } else {
          shown = kept_replies.rows_shown(response)
          kept_replies.keep(edit tx, :passed(response), editor.rank(), shown)
        }

        response
      })
    }) catch tasks.CancelReason(_) {
      fail error.new(503, code: "busy")
    }
  })
}

// Claims the idempotency key. Returns none unless the request has been made before.
fn answer_to_repeat(edit tx: Tx, key: repeats.Key?, editor: Editor) -> Response? {
  match tx.claim_key(key) {
    :first | :lapsed => none
    :same(kept) => kept_replies.again<Response>(edit tx, kept, editor.rank()).to_response()
    :different(refusal) => fail refusal
    :running => fail repeats.still_running()
    :unsettled => fail repeats.unsettled()
  }
}

// A method and a path. A is what its handler reads from the request.
pub type Route<A> { planned: read http.Planned<http.Writes, SignedIn<Text>> }

pub Route<A: record of Input> is FromLiteral<()> {
  fn plan(pieces: [Str], _known: [type_parts.Nothing?]) -> http.Planned<http.Writes, SignedIn<Text>>
      fails type_parts.Refused {
    http.plan<http.Writes, Text, SignedIn<Text>>(
      pieces[0],
      Editor.checks,
      http.taken_by<A>,
      role: Editor.role,
    )
  }

  fn fill(plan: http.Planned<http.Writes, SignedIn<Text>>, .._holes: ()) -> Route<A> {
    Route { planned: plan }
  }
}
