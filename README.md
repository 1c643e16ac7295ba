# Home offers and backups

An HTTP service that takes offers on a listed home through counteroffers, joint owners' consent and
buyers' conditions. When a deal fails it promotes a backup, and the home's public status follows.

## Running it

    stet build
    STAFF_NAME=site STAFF_PASSWORD='a long password' tmp/main

It listens on `HOST` and `PORT` (127.0.0.1:8080), and keeps its data in the folder `DATA` (data/).
`STAFF_NAME` and `STAFF_PASSWORD` make the website's staff account, the first time that they're given.

This lists a home, makes an offer and accepts it:

```sh
field() { python3 -c "import json, sys; print(json.load(sys.stdin)['$1'])"; }
enter() { curl -s 127.0.0.1:8080/$1 --json '{"name": "'$2'", "password": "a long password"}'; }
post() { curl -s 127.0.0.1:8080$2 -H "Authorization: Bearer $(echo "$1" | field token)" --json "$3"; }
site=$(enter login site) owner=$(enter join ann) agent=$(enter join cyrus)

home=$(post "$site" /listings '{"parcel": "12-345", "address": "1 Elm Street",
  "asking_cents": 50000000, "owners": ["'$(echo "$owner" | field id)'"],
  "costs": {"commission_bps": 300, "fixed_cents": 20000000}}' | field id)

offer=$(post "$agent" /listings/$home/offers '{"buyer": "Dee Jones", "terms": {
  "price_cents": 50000000, "credits": [{"purpose": "repairs", "cents": 400000}],
  "conditions": [{"kind": "home_sale", "days": 45}], "kick_out": {"condition": "home_sale", "hours": 72},
  "closing_days": 60, "sign_by": "2099-01-01T00:00:00Z"}}' | field id)

post "$owner" /offers/$offer/sign '{"revision": 1}' | field net_cents  # 28100000
curl -s 127.0.0.1:8080/listings/$home | field status                   # active_kick_out
```

## Routes

Bodies are JSON. Amounts are whole cents, and `bps` are hundredths of a percent. A refusal looks like
`{"error": "stale_revision", "message": "…"}`. Send an `idempotency-key` header to retry a write safely.

| Route | Who | Body or reply |
|-|-|-|
| `POST /join`, `/login` | anyone | `name`, `password`. The reply has the member's `id` and a bearer `token`, which `POST /logout` ends |
| `GET /listings`, `/listings/:id` | anyone | The home and its `status` |
| `POST /listings` | staff | `parcel`, `address`, `asking_cents`, `owners` (members' ids), and optional `costs` |
| `POST /listings/:id/delist` | staff | Ends its offers, unless one has been accepted |
| `POST /listings/:id/offers` | any member but an owner, as the agent | `buyer`, `terms` |
| `GET /listings/:id/offers` | owners | The live offers, with the highest `net_cents` first |
| `GET /offers`, `/offers/:id` | the agent, owners | `stage` is `open`, `primary`, `backup` or `ended` |
| `POST /offers/:id/sign` | the agent, owners | The `revision` that they read. The last signature accepts the offer |
| `POST /offers/:id/counter` | the agent, owners | `revision`, `terms`. The new terms have only their proposer's signature |
| `POST /offers/:id/reject` | any owner | `revision` |
| `POST /offers/:id/withdraw` | the agent | At any stage |
| `POST /offers/:id/drop-condition` | the primary's agent | `kind`, of a condition that's met or waived |
| `POST /offers/:id/notice` | every owner | `backup`, the stronger offer's id |
| `POST /offers/:id/cancel` | every owner | Once the closing is overdue |
| `POST /offers/:id/close` | the agent and every owner | Once no condition is left |

`GET /listings` and `GET /offers` give `items`, newest first, and `next`. They take `?limit=` (up to
100), and `?from=` with the last page's `next`.

| Term | Meaning |
|-|-|
| `price_cents` | Required |
| `sign_by` | Required. The offer expires then, unless it's fully signed |
| `closing_days` | Required. Days to close, from when the offer becomes primary |
| `credits` | Each has `cents` and a `purpose`: `closing_costs`, `repairs`, `rate_buydown`, `home_warranty` or `other` |
| `buyer_agent_bps` | The buyer's agent's commission, which the sellers pay |
| `conditions` | Each has a `kind`: `inspection`, `appraisal`, `financing`, `title` or `home_sale`. The deal fails unless it's dropped within its `days`, from when the offer becomes primary |
| `kick_out` | A `condition`, and the `hours` that the buyer gets to drop it after a notice, or else lose the home |
| `backup_until` | How long the buyer will wait as a backup. Without it, the offer can't be accepted while another is primary |

Net proceeds are the price, less the credits, both commissions and the listing's `fixed_cents`. Backups
rank in the order that they were accepted. A notice needs the backup that's next in line to net more
than the primary offer and to outlast the notice, and is lifted if that backup withdraws.

The status is `active` with no primary offer, `active_kick_out` while the primary's kick-out condition
is left, `contingent` while any other is, `pending` with none, and finally `sold` or `delisted`.

## What's proved, and what isn't

A listing has room for only one primary offer, by its type. These are proved:
- Every accepted offer has the signatures of its agent and of every owner.
- Terms only change in a new revision, and a counteroffer leaves only its proposer's signature. Signing
  or countering any other revision is refused.
- When a deal is ended, the first backup in line that's in force at that moment becomes primary. The
  order of the line, and when a deal ends, are only tested.
- A buyer is on notice only while they have a kick-out clause and its condition, and the next backup
  nets more and outlasts the notice. A notice needs every owner's consent, and gives the agreed hours.
- Net proceeds are within half a cent of the exact amount, and a higher price never nets less.
- The status matches the sale that it's worked out from. Bringing that up to date is only tested.
- The lookup behind each reply about an offer gives anyone but an owner only an offer of their own,
  without net proceeds. Only an owner gets the comparison. That nothing else leaks is only tested.

These are checked on every write: a parcel has one live listing, a listing keeps its owners, nobody's
signature is added by someone else, a primary offer is unchanged until it ends, and an ended offer
never changes.

The rest is only tested: deadlines, who may take each action, closing and canceling (against a plain
model), and sign-in, races, crashes and the largest listing (on the whole server).
