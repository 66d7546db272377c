// Why each ticket went where it did. An event is saved in the same transaction as its move.
import format { Flat }
import json { Json }
import sql { Row }
import server/db { Tx }
import ./access { Lead }
import ./roster { Holdup, Skip }
import ./rules { PlacedRule }

pub type Event =
  | matched_rule(Matched)
  | matched_no_rule(Unmatched)
  | sent_from_triage(Sent)
  | transferred(Transferred)
  | queued(Queued)
  | assigned(Assigned)
  | agent_removed(Removed)
  | closed(Closed)
  | reopened(Reopened)

pub Event is Json {
  tag = :member("event")
  is_saved = true
}

// The rules before this one, in that version, didn't match.
pub data Matched { rules_version: Int, rule: PlacedRule }
pub data Unmatched { rules_version: Int }

// `by_account` is whoever made the request.
pub data Sent { team_id: Int, by_account: Int }
pub data Queued { because: Holdup }
pub data Assigned { agent_id: Int, skipped: List<Skip> }
pub data Removed { agent_id: Int, by_account: Int }
pub data Closed { by_account: Int }

// `removed_agent_id` had the ticket, and isn't named for it since they're no longer in its team.
pub data Reopened { by_account: Int, removed_agent_id: Int? = none }

// `from_agent_id` held the ticket, and `to_agent_id` was named for it. Triage has no team.
pub data Transferred {
  by_account: Int,
  reason: Text,
  from_team_id: Int?,
  from_agent_id: Int?,
  to_team_id: Int?,
  to_agent_id: Int?,
}

pub Transferred is Json { writes_null = true }

// Call this after each move, and before the ticket's next, or the database refuses the transaction.
pub fn record(edit tx: Tx, ticket_id: Int, take event: Event) {
  record_for_each(edit tx, [ticket_id], event)
}

// `now()` is when the transaction began, which may be long before it got the team's lock.
pub fn record_for_each(edit tx: Tx, ticket_ids: [Int], take event: Event) {
  tx.execute("""
    insert into {access.events_to_record()} (ticket_id, at, event)
    select id, clock_timestamp(), {json.AsText(event)}::jsonb from unnest((select {ticket_ids}::int8[])) id
    """)
}

data Stored is Row { ticket_id: Int, id: Int, at: Moment, event: json.AsText<Event> }
data Entry is Json { at: Moment, event: Flat<Event> }

// `next` is left out of the last page.
pub type Page { events: List<Entry>, next: Text? }
pub Page is Json

// A ticket's events are saved under a lock, so their ids are in the order that they happened, and
// none turns up behind a page that has been read.
pub fn of_ticket(lead: Lead, edit tx: Tx, ticket_id: Int, wanted: db.PageRequest) -> Page {
  // Given `=`, Postgres would leave ticket_id out of the order, and might then read every ticket's
  // events by id.
  rows = access.events(lead).where("ticket_id between {ticket_id} and {ticket_id}")
  page = tx.page<Stored>(rows, "ticket_id, id", wanted)
  events = page.items.map(stored => Entry { at: stored.at, event: Flat(stored.event.value) })
  Page { events, next: page.next }
}
