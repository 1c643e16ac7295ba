# Home offers and backups

This is an HTTP service for a home listings website. It takes buyers' offers on a home, and follows each
one through counteroffers, signatures and conditions to the closing. If a deal fails, the next buyer in
line takes over. The status that the public sees always follows what has really been agreed.

## Who uses it

Anyone can read the listings and their statuses. To do more, a person joins as a *member*, with an account.

- **Staff** work for the website. They list a home and name its owners, and they approve the agents who
  may make offers.
- **Owners** are the sellers, and a home may have several. They see every offer on their home, and
  compare the offers by *net proceeds*, which is the money that each would leave them.
- **Agents** make offers, and sign and act for their buyers, who have no accounts. An agent never sees
  another agent's offer, or the sellers' costs.

An offer's *parties* are its agent and the home's owners.

## From an offer to the closing

1. **An agent makes an offer.** Its terms give a price and a number of days to close, and may have
   conditions. A *condition* is something that the buyer needs to settle first, such as an inspection,
   a loan or the sale of their own house.
2. **The parties negotiate.** Any of them can counter with new terms, which voids every signature on the
   old ones. An owner can reject the offer, and the agent can withdraw it. It's accepted once the agent
   and every owner have signed the same terms, and it expires if they don't do so in time.
3. **The first accepted offer gets the home.** That makes it the *primary offer*, also called the deal,
   and a home never has two. An offer that's accepted after it is a *backup*, which waits in line in case
   the deal fails. Backups rank in the order that they were accepted, and each waits only as long as its
   terms say.
4. **The buyer drops each condition,** once it has been met or they'll go ahead without it. Each has a
   deadline, and missing one ends the deal. The buyer may withdraw while a condition is left. One who
   withdraws with none left has *defaulted*.
5. **A stronger backup may force the buyer to choose.** The primary offer's terms can put a *kick-out
   clause* on one condition. If a backup would net the owners more, the clause lets them give the buyer an
   agreed number of hours to drop that condition or lose the home. That is a *kick-out notice*, or just a
   notice, and every owner has to ask for it.
6. **The sale closes** when no condition is left, and the agent and every owner confirm it. The home is
   then sold, and its other offers end. If the closing is overdue, the owners together may cancel the deal.

Whenever a deal ends without closing, the first backup that's still waiting is *promoted*. It becomes the
primary offer, and its own days start to count. The parties can also change an accepted offer's terms by
an *amendment*, which all of them have to sign.

| The public status is | When |
|-|-|
| `active` | The home has no primary offer. |
| `active_kick_out` | The primary offer still has the condition that its kick-out clause names. |
| `contingent` | The primary offer has only other conditions left. |
| `pending` | The primary offer has no condition left. |
| `sold` or `delisted` | The sale has closed, or staff have taken the home off the market. |

## Running it

Build the server, and start it with a name and a password for the website's staff account:

    stet build
    STAFF_NAME=site STAFF_PASSWORD='a long password' tmp/main

It listens on `HOST` and `PORT`, which default to 127.0.0.1 and 8080. It keeps its data in the folder that
`DATA` names, which defaults to data/.

This example takes a home from its listing to its closing. Run it in a second terminal, against a server
that has no data yet. It needs python3, and curl 7.82 or later. A comment at the end of a line shows what
that line prints.

```sh
field() { python3 -c "import json, sys; print(json.load(sys.stdin)['$1'])"; }
enter() { curl -s 127.0.0.1:8080/$1 --json '{"name": "'$2'", "password": "a long password"}'; }
post() { curl -s 127.0.0.1:8080$2 -H "Authorization: Bearer $(echo "$1" | field token)" --json "$3"; }
home_status() { curl -s 127.0.0.1:8080/listings/$home | field status; }

# Staff approve Cy and Di as agents, and list Ann's home for $500,000.
site=$(enter login site) ann=$(enter join ann) cy=$(enter join cy) di=$(enter join di)
post "$site" /agents/$(echo "$cy" | field id)/approve ''
post "$site" /agents/$(echo "$di" | field id)/approve ''
home=$(post "$site" /listings '{"parcel": "12-345", "address": "1 Elm Street",
  "asking_cents": 50000000, "owners": ["'$(echo "$ann" | field id)'"],
  "costs": {"commission_bps": 300, "fixed_cents": 20000000}}' | field id)

# Cy's buyer has a house to sell. Ann signs the offer, so it becomes primary.
first=$(post "$cy" /listings/$home/offers '{"buyer": "Lee Jones", "terms": {
  "price_cents": 50000000, "closing_days": 60, "sign_by": "2099-01-01T00:00:00Z",
  "conditions": [{"kind": "home_sale", "days": 45}],
  "kick_out": {"condition": "home_sale", "hours": 72}}}' | field id)
post "$ann" /offers/$first/sign '{"revision": 1}' | field stage   # primary
home_status                                                       # active_kick_out

# Di's buyer offers $560,000, and is willing to wait as a backup.
second=$(post "$di" /listings/$home/offers '{"buyer": "Sam Ortiz", "terms": {
  "price_cents": 56000000, "closing_days": 60, "sign_by": "2099-01-01T00:00:00Z",
  "backup_until": "2099-01-01T00:00:00Z"}}' | field id)
post "$ann" /offers/$second/sign '{"revision": 1}' | field stage  # backup

# Ann serves a kick-out notice, and Cy's buyer keeps the home by dropping the condition.
post "$ann" /offers/$first/notice '{"backup": "'$second'"}' > /dev/null
post "$cy" /offers/$first/drop-condition '{"kind": "home_sale"}' > /dev/null
home_status                                                       # pending

# They agree to a $6,000 credit for repairs. An amendment gives all of the terms again.
post "$cy" /offers/$first/amend '{"revision": 1, "terms": {
  "price_cents": 50000000, "closing_days": 60, "sign_by": "2099-01-01T00:00:00Z",
  "conditions": [], "credits": [{"purpose": "repairs", "cents": 600000}]}}' > /dev/null
post "$ann" /offers/$first/sign-amendment '{"revision": 2}' | field net_cents  # 27900000

# Both parties confirm the closing.
post "$cy" /offers/$first/close '' > /dev/null
post "$ann" /offers/$first/close '' | field ending                # closed
home_status                                                       # sold
```

## Routes

Bodies are JSON. Amounts are whole cents, and `bps` are hundredths of a percent. A refusal looks like
`{"error": "stale_revision", "message": "…"}`. Send an `idempotency-key` header to retry a write safely.

| Route | Who | Body or reply |
|-|-|-|
| `POST /join`, `/login` | anyone | `name`, `password`. The reply has the member's `id` and a bearer `token`, which `POST /logout` ends |
| `GET /listings`, `/listings/:id` | anyone | The home and its `status` |
| `POST /listings` | staff | `parcel`, `address`, `asking_cents`, `owners` (members' ids), and optional `costs` |
| `POST /listings/:id/delist` | staff | Ends its offers, unless one has been accepted |
| `POST /listings/:id/owners` | staff | `owner`, the id of a member who was left off. The reply is 204 |
| `POST /agents/:id/approve`, `/agents/:id/suspend` | staff | No body. `:id` is a member's id, and the latest call counts |
| `POST /listings/:id/offers` | an approved member but not an owner, as the agent | `buyer`, `terms` |
| `GET /listings/:id/offers` | owners | The live offers, with the highest `net_cents` first |
| `GET /offers`, `/offers/:id` | the agent, owners | `stage` is `open`, `primary`, `backup` or `ended` |
| `POST /offers/:id/sign` | the agent, owners | The `revision` that they read. The last signature accepts the offer |
| `POST /offers/:id/counter` | the agent, owners | `revision`, `terms`. The new terms have only their proposer's signature |
| `POST /offers/:id/reject` | any owner | `revision` |
| `POST /offers/:id/withdraw` | the agent | No body, or an optional `stage` that they read: `open`, `backup` or `primary`. If the offer is at another, the reply is 409 `stage_changed`, and nothing changes |
| `POST /offers/:id/drop-condition` | the primary's agent | `kind`, of a condition that's met or waived |
| `POST /offers/:id/notice` | every owner | `backup`, the stronger offer's id |
| `POST /offers/:id/cancel` | every owner | Once the closing is overdue |
| `POST /offers/:id/close` | the agent and every owner | Once no condition is left |
| `POST /offers/:id/take-back` | the primary's agent, owners | Removes the caller's own request for a notice, a cancellation or a closing. While a notice runs, an owner gets 409 `notice_running` |
| `POST /offers/:id/amend` | the agent, owners | Complete `terms` for an accepted offer, and the `revision` that they read: the pending amendment's, or else the offer's. It replaces any pending amendment, and has only its proposer's signature |
| `POST /offers/:id/sign-amendment` | the agent, owners | The amendment's `revision`. The last signature puts it into effect |
| `POST /offers/:id/decline-amendment` | the agent, owners | The amendment's `revision`. It's discarded, and the offer goes on |

Nobody is approved until staff say so, and anyone else's offer gets 403 `not_approved`. Approval governs
new offers alone: a suspended agent reads and acts on their offers as before, and owners need none.
Staff know the sellers' costs, so they can't bid, and approving one of them gets 409 `staff_cannot_bid`.

A backup can be promoted at any moment, and a primary buyer who withdraws with no condition left has
`defaulted`. So send `stage` with a withdrawal. Any other value, or a body that can't be read, gets 400
first. Then come `no_such_offer`, `ended`, `agent_only` and `stage_changed`.

`GET /listings` and `GET /offers` give `items`, newest first, and `next`. They take `?limit=` (up to
100), and `?from=` with the last page's `next`.

| Term | Meaning |
|-|-|
| `price_cents` | Required |
| `sign_by` | Required. The offer expires then, unless it's fully signed |
| `closing_days` | Required. Days to close, from when the offer becomes primary |
| `credits` | Each has `cents` and a `purpose`: `closing_costs`, `repairs`, `rate_buydown`, `home_warranty` or `other` |
| `buyer_agent_bps` | The buyer's agent's commission, which the sellers pay |
| `conditions` | Each has a `kind`: `inspection`, `appraisal`, `financing`, `title` or `home_sale`. The deal fails unless it's dropped within its `days`, from when the offer becomes primary |
| `kick_out` | A `condition`, and the `hours` that the buyer gets to drop it after a notice, or else lose the home |
| `backup_until` | How long the buyer will wait as a backup. Without it, the offer can't be accepted while another is primary |

Net proceeds are the price, less the credits, both commissions and the listing's `fixed_cents`. A notice
names a backup that will outlast it. That backup, and each one ahead of it, has to net more than the
primary offer. The notice is lifted if that backup withdraws.

Once any reply, even a refusal, has told of an ending or a promotion, that's never taken back, even if the
clock is. A read or a refusal that a deadline has changed waits until the deadline's effect is saved, and
gets 503 if that takes over 5 seconds. A stranger gets `no_such_offer` at once, as for an unknown id.

## Amendments

While an amendment is pending, its offer shows `amendment`, with `revision`, `terms`, `signed_by` and,
for owners, `net_cents`. Everything else follows the agreed terms, and no clock stops. It lapses at its
own `sign_by`, or when the offer is promoted or ends. Once it takes effect, its terms and revision are
the offer's, which from then on also shows `original_terms`, as first accepted.

Serving a notice makes the primary offer's pending amendment lapse, whoever proposed it, and it doesn't
come back if the notice is lifted. A request that serves no notice leaves it alone. A notice doesn't touch
a backup's amendment, and any party may propose a new one while it runs.

An amendment's terms must give `conditions`, and `[]` drops them all. If it's missing or null, the reply
is a 400 whose `field` is `terms.conditions`. A new offer or a counteroffer may leave it out.

A primary offer's days still count from when it became primary. A condition that's left out is dropped,
and a dropped one stays dropped. Any notice is lifted, and every request for a notice, a cancellation or
a closing is cleared. A backup keeps its rank. Amending one lifts a notice if the backup that the notice
names no longer outlasts it, or if that backup or one ahead of it no longer nets more than the primary.

| Refusal, in order | When |
|-|-|
| 404 `no_such_offer`, 409 `ended`, 409 `not_accepted` | The caller is a stranger, or the offer has ended or is still open |
| 400, or 409 `no_amendment` | The terms lack `conditions`, a counteroffer couldn't have them, or there's nothing to sign or decline |
| 409 `stale_revision` | The caller read another revision |
| 409 `new_condition` | The agreed terms don't list that kind of condition |
| 409 `already_due` | Proposing or signing would leave the primary with a condition that's already due |
| 409 `no_backup_clause` | Proposing or signing would leave a backup without a `backup_until` that's still to come |

## Adding an owner

An added owner has the same say as the others, and reads all of the listing's offers, even those that
had ended. Open offers keep their signatures, and now need the new owner's too. Adding someone who
already owns a home that's for sale answers 204 and changes nothing. An owner can't be removed.

| Refusal, in order | When |
|-|-|
| 404 `not_found`, 409 `not_for_sale` | There's no such listing, or the home is sold or delisted |
| 400 `unknown_owner` | The id is no member's |
| 409 `too_many_owners` | The listing already has 20 |
| 409 `under_contract` | The home has an accepted offer, which this member hasn't signed as an owner |
| 409 `has_live_offer` | The member is the agent of a live offer on the home, and would see the other buyers' terms |

## Staff passwords

`STAFF_NAME` and `STAFF_PASSWORD` make a staff account, the first time that they're given.

To replace a staff password, restart with that account's `STAFF_NAME` and a new `STAFF_PASSWORD`.
Before it answers any request, the server makes that the account's only password and ends its sessions,
even if the password is the same. The account keeps its id, no other account changes, and naming a member
who isn't staff does nothing. If the password is missing, is too weak or can't be saved, the server doesn't
start. With neither setting, it leaves every password and session as it is.

## Limits

**Sizes and retries**
- A listing has up to 20 owners and 500 live offers, not counting the primary one. One agent may make 20
  offers on it in all.
- A member may make 1,000 writes on offers at once, and gets one back every 3.6 seconds. More get 429.
- A retry with the same `idempotency-key` is safe for a day. After that, it counts as a new request.
- Adding an owner saves every offer that the listing has ever had, in one write. That takes about a
  second for 20,000, which is 1,000 agents' quotas. With many more it gets 422, and changes nothing.

**Outages and clocks**
- Deadlines run through an outage. Each takes effect at its own time, even if the server is down or its
  disk is full, so a buyer who couldn't answer can lose the home.
- A clock that's briefly fast ends deals for good, since an ending is never taken back.
- `/healthz` answers 200 even when the disk is full.

**Deals**
- A backup that nets no more than the primary offer blocks a notice from those behind it, for as long as
  it's in the line. The owners can't release it.
- Dropping a condition counts even if the notice that prompted it has just been lifted.
- An ended offer keeps no history of its deal. It doesn't show when it became primary, which conditions
  were dropped, or whether there was a notice.

**People and homes**
- The service checks no license or title, and can't tell when two accounts are one person. Staff vouch
  for the agents that they approve and the owners that they name.
- No owner can be added while the home has an accepted offer. So the listed owners can close without an
  heir who turns up mid-deal.
- The only cure for a wrong owner is to delist the home and list it again. That member still reads the
  delisted listing's offers and costs, and may bid on the next if they're an approved agent.
- Only a staff password can be replaced, and staff never act for a party. A deal whose owner is locked
  out can't be closed or canceled here.
- Parcels are compared by their letters and digits alone, in any case. So "012-345" and "12-345" are two
  homes, and "1-23" and "12-3" are one. Staff must give the full, zero-padded number with its county.

## What's proved, and what isn't

In short, the rules of a sale are proved: an accepted offer has every party's signature on the same terms,
a counteroffer voids the earlier ones, a deal ends only in the ways above, and the right backup takes
over. So are the public status, and that an agent who reads offers is shown only their own. The HTTP
around those rules is only tested, as are sign-in, quotas, races, crashes, and that nothing leaks in
other ways. The rest of this page says exactly where that line falls.

A listing has room for only one primary offer, by its type. The proofs cover calls that return, and take
the store's word for what it saves. They trust sign-in to say who is calling.

**Proved for every route and job,** including any that's added later:
- A deal ends only in these ways: the buyer misses a condition's deadline or a notice's, the buyer's
  agent withdraws, every owner cancels once the closing is overdue, or the agent and every owner confirm
  the closing with no condition left. Nothing else sells the home.
- When a deal fails, the first backup that's in force at that moment becomes primary, and its own days
  start then. That holds however many deals have failed since anyone last acted.
- A new backup joins at the end of the line, and nothing reorders it. A backup leaves only by lapsing,
  being promoted or being withdrawn by its agent, or because the home is sold.
- Nobody gives, changes or takes back another's consent to a notice, a cancellation or a closing. Only
  the buyer's agent drops a condition. The one exception to both is an amendment of the deal, which as
  it takes effect clears every consent and the notice, and drops just the conditions that it leaves out.
- A primary offer's or a backup's terms change only to those of its pending amendment, before that
  lapses, and when the last party signs it. A copy of the terms that were first accepted is kept. A
  pending amendment changes nothing else about the deal or the backups.
- An amendment never reorders the backups, restarts a deal's days, brings back a dropped condition, or
  leaves a condition due or a backup lapsed. A backup's amendment lifts a notice just when the notice
  loses its grounds, and lapses if the backup is promoted.
- A notice needs every owner's consent, and gives the agreed hours. A buyer is on notice only while they
  have a kick-out clause and its condition, and a backup outlasts the notice and nets more, as does each
  one ahead of it.
- Serving a notice leaves the deal with no pending amendment, and a request that serves none leaves it
  alone. Those who had signed it would have to sign again.
- Every accepted offer has the signatures of its agent and of every owner. Nobody's signature is put on
  a live offer or its amendment by someone else, or carried over to another revision or to other terms.
- A new offer comes only from a member who is approved at that moment and isn't staff. Only staff change
  who is approved, and a write that does so changes no offer or listing.
- Only staff list or delist a home, or add an owner. A listing keeps its home, and never loses an owner.
- Adding an owner doesn't change the listing's costs, its status or its live offers. So it signs nothing,
  and ends no offer. No owner is the agent of a live offer on their home.
- As long as only this service has written the data: a primary offer stays as it was signed until it's
  amended or ends, an ended offer never changes, every offer is stored with its listing's present owners,
  and a parcel has one live listing. Which spellings are the same parcel is only tested.

**Proved of the functions that the routes call.** That each route hands on what it was asked, saves the
change and sends the right reply is only tested.
- The public status, for one listing or a page of them, reflects every deadline that had passed when the
  request read the clock.
- A read never shows a deadline's effect before it has been saved. That it waits for the save, and then
  answers, is only tested.
- An action on an offer is refused as `ended` only once the store has that ending.
- Approving or suspending a member sets their approval, and nobody else's. Staff, and anyone who isn't
  approved, get `not_approved` whatever the listing and the terms.
- Terms only change in a new revision, and a counteroffer leaves only its proposer's signature. Signing
  or countering any other revision is refused.
- Once a new offer is past its agent's approval and quota, it isn't refused if its terms are valid, the
  home is for sale and has room, and the agent isn't an owner.
- A party can sign an open offer's latest revision, or counter it with valid terms. The last signature
  accepts the offer. It's refused only if the offer would have to be a backup, and its terms rule that out.
- An agent's withdrawal of a live offer is refused just when it names a stage that the offer isn't at, and
  then changes nothing. One that names `open` or `backup` never ends a deal, even just after a promotion.
- Any other withdrawal of a deal by its agent takes effect. So does the last request that a notice, a
  cancellation or a closing needs, whenever the rules allow it.
- Only its agent or an owner signs or counters an open offer, only an owner rejects it, and only its
  agent withdraws it. Anyone else is refused as if it didn't exist.
- A deal's agent can always take a request back, and so can an owner unless a notice is running. That
  leaves them with no request, and changes nothing else. Only asking again gives their consent again.
- A party can propose, sign or decline an amendment just when none of the refusals above applies, and a
  refusal changes nothing. A proposal has a new number and only its proposer's signature. Only signing
  puts it into effect, and the last signature always does. None of the three ends an offer.
- Adding an owner adds that member alone, to that listing alone. A new owner is added only if the home
  is for sale, and has fewer than 20 owners, no accepted offer and no live offer of theirs. That the route
  lets every such member through, and refuses an id that's no member's, is only tested.
- A buyer who drops a condition loses that one alone.
- Net proceeds are within half a cent of the exact amount, and a higher price never nets less. The
  comparison gives each offer's, highest first. That it or a page leaves nothing out is only tested.
- Anyone but an owner is shown only offers of their own, by `GET /offers` too. The reply uses no
  other offer's terms, and has no net proceeds and no list of the owners' requests for a notice or a
  cancellation. Every refusal to show an offer is the same. Owners get the comparison, and nobody else does.

**Checked on every write, and not proved:** no offer is recorded as canceled or closed without everyone's
consent. The proved rules on staff, approvals, keeping owners, parcels, signatures, consents, and primary
and ended offers are checked on every write as well.

**Only tested:**
- Which terms are valid, that an amendment has to give `conditions`, and that a new offer is stored with
  the terms and the buyer that were sent.
- That a signature on an open offer, or a request for a notice, a cancellation or a closing, is kept
  when it isn't the last one needed.
- That a reply shows an offer as it really stands: its stage, signatures, rank, due dates, `amendment`
  and `original_terms`.
- That nothing else leaks, through a write's refusal, an offer's stage, rank or dates, or a page's size
  and order. The whole server is run twice with one secret changed, and the replies are compared. The
  secrets are a backup's terms, the primary's, an open offer's, the sellers' costs, one owner's request
  for a notice, whether a request for a notice or a cancellation was taken back, and whether an offer
  was amended. How long a reply takes isn't compared.
- That staff can approve any member but staff, that an approved agent's offer is let through, and that
  a suspended agent can still act on their offers.
- Which refusal a party's take-back or amendment gets, and that an ended offer has no amendment.
- Which refusal staff get for adding an owner, and that `GET /offers` finds the added owner's offers.
- The reason and time that an offer shows when a deadline ended it (against a plain model).
- That a refusal other than `ended`, such as `stage_changed`, is withheld just when it rests on an unsaved
  deadline, and that a write then waits until that's on the disk, and answers.
- That a restart replaces a staff password, ends its sessions and changes no other account.
- Sign-in, quotas, the limit on writes, races, crashes and the largest listing (on the whole server).
