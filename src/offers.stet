// The routes for offers. Each write answers with the offer as its caller now sees it.
import error
import json { Json }
import server/http { Created, Request, Response, SignedIn }
import server/rate
import server/verbs { Verbs }
import ./paging { Page, Wanted }
import ./reads
import ./sale { Action, LiveStage }
import ./state { keep_deadlines, refused }
import ./terms { ConditionKind, Terms }
import ./view { Comparison, OfferView }
import ./writes

pub fn add_routes(edit router: http.Router<Text>) {
  router.write("POST /listings/:id/offers", submit)
  router.read("GET /listings/:id/offers", compare)
  router.read("GET /offers", list)
  router.read("GET /offers/:id", show)
  router.write("POST /offers/:id/sign", sign)
  router.write("POST /offers/:id/counter", counter)
  router.write("POST /offers/:id/reject", reject)
  router.write("POST /offers/:id/withdraw", withdraw)
  router.write("POST /offers/:id/drop-condition", drop_condition)
  router.write("POST /offers/:id/notice", give_notice)
  router.write("POST /offers/:id/cancel", cancel)
  router.write("POST /offers/:id/close", close)
  router.write("POST /offers/:id/take-back", take_back)
  router.write("POST /offers/:id/amend", amend)
  router.write("POST /offers/:id/sign-amendment", sign_amendment)
  router.write("POST /offers/:id/decline-amendment", decline_amendment)
  router.background(() => keep_deadlines())
}

// Each write saves its whole listing, which can be large, so one member may make only so many.
const write_rate = rate.Rate { name: "offer_writes", n: 1_000, per: 1h, burst: 1_000 }

type BuyerName = Text where not it.is_blank() and it.char_count() <= 100
data NewOffer is Json { buyer: BuyerName, terms: Terms }

fn submit(caller: SignedIn<Text>, request: Request, id: Str, new: NewOffer) -> Response {
  rate.enforce(write_rate, caller.id)
  writes.settled(request, caller, (state, tx) => {
    offer_id = state.submit(edit tx, id, new.buyer, new.terms)
    Created(state.offer(caller, offer_id, tx.now)).respond()
  })
}

fn compare(caller: SignedIn<Text>, request: Request, id: Str) -> Comparison {
  reads.settled(request, (state, now) => state.comparison(caller, id, now))
}

fn list(caller: SignedIn<Text>, request: Request, wanted: Wanted) -> Page<OfferView> {
  paging.reply(
    reads.settled(request, (state, now) => state.offer_page(caller, wanted.from, wanted.limit, now))
  )
}

fn show(caller: SignedIn<Text>, request: Request, id: Str) -> OfferView {
  reads.settled(request, (state, now) => state.offer(caller, id, now))
}

fn act(caller: SignedIn<Text>, request: Request, id: Str, action: Action) -> Response {
  rate.enforce(write_rate, caller.id)
  writes.settled(request, caller, (state, tx) => {
    state.act(tx, id, action)
    http.json_of(200, state.offer(caller, id, tx.now))
  })
}

data Seen is Json { revision: Int }
data Proposal is Json { revision: Int, terms: Terms }

fn sign(caller: SignedIn<Text>, request: Request, id: Str, seen: Seen) -> Response {
  act(caller, request, id, :sign(seen.revision))
}

fn counter(caller: SignedIn<Text>, request: Request, id: Str, new: Proposal) -> Response {
  act(caller, request, id, :counter(new.revision, new.terms))
}

fn reject(caller: SignedIn<Text>, request: Request, id: Str, seen: Seen) -> Response {
  act(caller, request, id, :reject(seen.revision))
}

data Withdrawal { stage: LiveStage? = none }
Withdrawal is Json { null_is_none = false }

fn withdraw(
  caller: SignedIn<Text>,
  request: Request,
  id: Str,
  sent: http.Body,
  body: http.Later<Withdrawal>,
) -> Response {
  stage = if sent.bytes.is_empty() { none } else { body.read().stage }
  act(caller, request, id, :withdraw(stage))
}

data Dropped is Json { kind: ConditionKind }

fn drop_condition(caller: SignedIn<Text>, request: Request, id: Str, dropped: Dropped) -> Response {
  act(caller, request, id, :drop_condition(dropped.kind))
}

data Grounds is Json { backup: Text }

fn give_notice(caller: SignedIn<Text>, request: Request, id: Str, grounds: Grounds) -> Response {
  act(caller, request, id, :give_notice(grounds.backup))
}

fn cancel(caller: SignedIn<Text>, request: Request, id: Str) -> Response {
  act(caller, request, id, :cancel)
}

fn close(caller: SignedIn<Text>, request: Request, id: Str) -> Response {
  act(caller, request, id, :close)
}

fn take_back(caller: SignedIn<Text>, request: Request, id: Str) -> Response {
  act(caller, request, id, :take_back)
}

fn amend(
  caller: SignedIn<Text>,
  request: Request,
  id: Str,
  sent: http.Later<json.Doc>,
  body: http.Later<Proposal>,
) -> Response {
  // A stranger, and an offer that can't be amended, are refused ahead of any fault in the terms.
  new = read_amendment(sent, body) catch fault {
    bar = reads.settled(request, (state, now) => state.bar_to_amending(caller, id, now))
    fail if bar is some(refusal) { refused(refusal) } else { fault }
  }

  act(caller, request, id, :amend(new.revision, new.terms))
}

// An amendment drops each condition that it doesn't list, so its list has no default.
fn read_amendment(sent: http.Later<json.Doc>, body: http.Later<Proposal>) -> Proposal {
  if not sent.read().at("terms").at("conditions").has_value() {
    fail error.with_field(error.bad_request("is needed, and [] drops them all"), "terms.conditions")
  }

  body.read()
}

fn sign_amendment(caller: SignedIn<Text>, request: Request, id: Str, seen: Seen) -> Response {
  act(caller, request, id, :sign_amendment(seen.revision))
}

fn decline_amendment(caller: SignedIn<Text>, request: Request, id: Str, seen: Seen) -> Response {
  act(caller, request, id, :decline_amendment(seen.revision))
}
