// Why the service's rules refuse a request. A case's name is the error code that the client gets.
import error

pub table Refusal            | status: u16 | message: error.Sentence {
  credits_exceed_price       | 400         | "The credits add up to more than the price."
  repeated_condition         | 400         | "Each kind of condition may appear only once."
  condition_outlasts_closing | 400         | "A condition can't have more days than the closing."
  kick_out_without_condition | 400         | "The kick-out clause has to name one of the conditions."
  deadline_passed            | 400         | "sign_by and backup_until have to be in the future."
  unknown_owner              | 400         | "Each owner has to be a member's id."
  no_such_offer              | 404         | "There's no such offer."
  owners_only                | 403         | "Only an owner can do that."
  agent_only                 | 403         | "Only the buyer's agent can do that."
  not_approved               | 403         | "Only an agent whom staff have approved can make an offer."
  own_home                   | 403         | "An owner can't make an offer on their own home."
  stale_revision             | 409         | "The terms have changed. Read the offer again."
  not_open                   | 409         | "The offer is no longer being negotiated."
  ended                      | 409         | "The offer has ended."
  stage_changed              | 409         | "The offer is at another stage. Read it again."
  no_backup_clause           | 409         | "The home has a primary offer, and these terms don't allow a backup now."
  not_primary                | 409         | "The offer isn't the primary one."
  no_such_condition          | 409         | "The deal has no such condition left."
  no_kick_out_clause         | 409         | "The deal has no kick-out clause on a condition that's left."
  notice_running             | 409         | "The buyer has already been given notice."
  not_next_in_line           | 409         | "A notice needs a backup that's next in line, or behind only stronger offers than the primary."
  not_stronger               | 409         | "The backup doesn't net the sellers more than the primary offer."
  backup_lapses_first        | 409         | "The backup would lapse before the notice ran out."
  conditions_left            | 409         | "The buyer still has conditions."
  not_overdue                | 409         | "The closing date hasn't come."
  not_accepted               | 409         | "The offer hasn't been accepted. Make a counteroffer instead."
  no_amendment               | 409         | "The offer has no pending amendment."
  new_condition              | 409         | "An amendment can't add a kind of condition."
  already_due                | 409         | "A condition that would be left would already be due."
  not_for_sale               | 409         | "The home is no longer for sale."
  under_contract             | 409         | "The home has an accepted offer."
  too_many_offers            | 409         | "The home has too many offers."
  offer_quota                | 409         | "You've made too many offers on this home."
  too_many_owners            | 409         | "The home has too many owners."
  has_live_offer             | 409         | "That member is the agent of a live offer on this home."
  already_listed             | 409         | "That parcel is already listed."
  staff_cannot_bid           | 409         | "Staff can't be approved to make offers."
}
