// A route like `router.change`, whose retries get the first reply whatever its size. The server
// library keeps at most 1 MiB under an idempotency key, so here the key remembers only the id of a
// row that has the reply.
import error
import json { Json }
import type_parts
import server/db { Tx }
import server/http { Input, SignedIn }
import server/marks
import server/repeats
import server/row
import server/verbs { Caller }
import ./access { Analyst, User }
import ./limits

pub fn change<A: record of Input, R: Json + Owned>(
  edit router: http.Router<User>,
  route: Route<A>,
  handler: pure fn(Analyst, edit Tx, ..A) -> R fails error.Error allowing marks.InTx,
) {
  from handler

  router.writes(route.planned, call => {
    key = repeats.key_sent(call)
    db.transaction(tx => {
      analyst = Analyst.admit(call.verified(), (), edit tx)
      match tx.claim_key(key) {
        :first | :lapsed => {}
        :same(kept) => return http.json(200, find(analyst, edit tx, kept.text())).as_repeat()
        :different(refusal) => fail refusal
        :running => fail repeats.still_running()
        :unsettled => fail repeats.unsettled()
      }

      reply = json.encode(handler(analyst, edit tx, ..call.inputs<A>()))
      tx.remember(if key is none { "" } else { "{keep(analyst, edit tx, reply)}" })
      http.json(200, reply)
    })
  })
}

fn find(analyst: Analyst, edit tx: Tx, remembered: Str) -> Text {
  id = remembered.to_int() else panic("a key remembers a reply's id")
  row.required(tx.one<Text>("select body from {analyst.kept_replies()} where id = {id}"))
}

fn keep(analyst: Analyst, edit tx: Tx, reply: Str) -> Int {
  tx.execute(
    "delete from {analyst.kept_replies()} where kept_at < now() - {limits.kept_reply_lifetime}"
  )
  row.required(
    tx.execute_one<Int>("insert into {analyst.kept_replies()} (body) values ({reply}) returning id")
  )
}

// A method and a path, which are checked against the handler's inputs when the program is built.
pub type Route<A> { planned: read Planned }
type Planned = http.Planned<http.Writes, SignedIn<User>>

pub Route<A: record of Input> is FromLiteral<()> {
  fn plan(pieces: [Str], _known: [type_parts.Nothing?]) -> Planned fails type_parts.Refused {
    http.plan<http.Writes, User, SignedIn<User>>(
      pieces[0],
      Analyst.checks,
      http.taken_by<A>,
      http.Takes.new(),
    )
  }

  fn fill(plan: Planned, .._holes: ()) -> Route<A> { Route { planned: plan } }
}
