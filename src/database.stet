// The tables. `stet test` checks every statement in the program against them.
import server/db
import server/db_group
import server/db_rules
import server/idempotency_sql
import server/jobs_sql

pub type Migrations {}

// At startup the server runs any of these that it hasn't run before. To change a table, add a step
// at the end, and never edit one that has run.
pub Migrations is db.Schema {
  steps = [
    // Another app has another id, so neither starts on the other's database. Only change it if you
    // copy this project to begin a new app.
    db.app_id("971eaaedde5dbf1e"),
    idempotency_sql.create_table,
    jobs_sql.create_calls_table,
    db.step(
      "create_account",
      """
        create table account (
          id bigserial primary key,
          name text not null,
          role text not null,
          token_hash bytea unique);
        insert into account (name, role) values ('admin', 'lead')
        """,
    ),
    db.step(
      "create_team",
      "create table team (id bigserial primary key, name text not null unique)",
    ),

    // Each save of the rules is a new version, so a ticket's history can point at the old ones.
    db.step(
      "create_rule",
      """
        create table rule_list (
          version bigint primary key,
          saved_by bigint not null references account,
          saved_at timestamptz not null default now());
        insert into rule_list (version, saved_by) values (0, 1);
        create table rule (
          version bigint not null references rule_list,
          position bigint not null,
          name text not null,
          condition text not null,
          team_id bigint not null references team,
          primary key (version, position))
        """,
    ),

    // A queue is the tickets whose status is triage, or a team's whose status is waiting. So a
    // ticket can't be in two places, and `in_one_place` stops it from being in none.
    db.step(
      "create_ticket",
      """
        create table ticket (
          id bigserial primary key,
          channel text not null,
          sender text not null,
          subject text not null,
          body text not null,
          priority bigint not null,
          received_at timestamptz not null default now(),
          status text not null,
          team_id bigint references team,
          agent_id bigint references account,
          constraint in_one_place check (
            (status = 'triage' and team_id is null and agent_id is null)
            or (status = 'waiting' and team_id is not null and agent_id is null)
            or (status in ('open', 'closed') and team_id is not null and agent_id is not null)));
        create index ticket_by_status on ticket (status, id);
        create index ticket_by_team on ticket (team_id, status, id);
        create index ticket_by_agent on ticket (agent_id, status, id)
        """,
    ),

    db_group.create_table,
    db.step(
      "create_agent",
      """
        alter table team add next_place bigint not null default 0;
        create table agent (
          id bigint primary key references account,
          team_id bigint not null references team,
          capacity bigint not null,
          is_online boolean not null,
          place bigint not null,
          unique (team_id, id),
          unique (team_id, place));
        create table assignment (
          ticket_id bigint primary key references ticket,
          team_id bigint not null,
          agent_id bigint not null,
          foreign key (team_id, agent_id) references agent (team_id, id));
        create index assignment_by_agent on assignment (team_id, agent_id)
        """,
    ),

    // Capacity is counted in assignments, so they have to be exactly the open tickets.
    db_rules.always(
      "open_ticket_is_counted",
      "ticket",
      """
        case when status = 'open'
        then exists (
          select 1 from assignment where assignment.ticket_id = ticket.id
            and assignment.team_id = ticket.team_id and assignment.agent_id = ticket.agent_id)
        else not exists (select 1 from assignment where assignment.ticket_id = ticket.id) end
        """,
    ),
    db.step(
      "create_ticket_event",
      """
        create table ticket_event (
          id bigserial primary key,
          ticket_id bigint not null references ticket,
          at timestamptz not null default now(),
          event jsonb not null);
        create index event_by_ticket on ticket_event (ticket_id, id)
        """,
    ),

    // ADMIN_TOKEN is the only way to act as the admin, so that changing it ends all such access.
    db.step(
      "admin_has_no_stored_token",
      """
        update account set token_hash = null where id = 1;
        alter table account add constraint admin_has_no_stored_token
          check (id <> 1 or token_hash is null)
        """,
    ),

    // A foreign key from one account to another would need an opt-out, and none is ever deleted.
    db.step("add_token_issued_by", "alter table account add token_issued_by bigint"),

    // The database numbers a ticket's moves, and gives each event the number of the last one. So no
    // statement has to remember to, and one event can't stand for two moves.
    db.step(
      "count_moves",
      """
        alter table ticket add moves bigint not null default 0;
        create function count_move() returns trigger language plpgsql as $$
        begin
          new.moves := old.moves + ((new.status, new.team_id, new.agent_id)
            is distinct from (old.status, old.team_id, old.agent_id))::int;
          return new;
        end $$;
        create trigger count_move before update on ticket
          for each row execute function count_move()
        """,
    ),
    db.step(
      "tie_events_to_moves",
      """
        alter table ticket_event add after_move bigint;
        create function tie_event_to_move() returns trigger language plpgsql as $$
        begin
          new.after_move := (select moves from ticket where id = new.ticket_id);
          return new;
        end $$;
        create trigger tie_event_to_move before insert on ticket_event
          for each row execute function tie_event_to_move()
        """,
    ),

    // A `queued` event only says why a ticket stayed where it was. This isn't a db_rules.on_update,
    // whose own locks slow a batch of moves by more than a fifth.
    db.step(
      "move_is_recorded",
      """
        create function check_move_is_recorded() returns trigger language plpgsql as $$
        begin
          if not exists (
            select 1 from ticket_event
            where ticket_id = new.id and after_move = new.moves and event->>'event' <> 'queued')
          then raise 'a ticket moved with no event in its history';
          end if;
          return null;
        end $$;
        create constraint trigger move_is_recorded after update on ticket initially deferred
          for each row when (new.moves <> old.moves) execute function check_move_is_recorded()
        """,
    ),

    // Who may take a ticket. A hand-back outlasts its agent's place in the team, and a naming
    // doesn't.
    db.step(
      "add_who_may_take",
      """
        alter table ticket
          add waits_for bigint,
          add handed_back_by bigint[] not null default '\{}',
          add constraint named_only_while_waiting
            check (waits_for is null or status = 'waiting') not valid,
          add constraint not_given_back check (
            agent_id <> all(handed_back_by) and waits_for <> all(handed_back_by)) not valid,
          add constraint named_agent_is_in_team
            foreign key (team_id, waits_for) references agent (team_id, id) not valid
        """,
    ),
    db.step(
      "validate_who_may_take",
      """
        alter table ticket
          validate constraint named_only_while_waiting,
          validate constraint not_given_back,
          validate constraint named_agent_is_in_team
        """,
    ),
    db.step(
      "index_ticket_by_named_agent",
      """
        create index concurrently if not exists ticket_by_named_agent on ticket (waits_for)
        where waits_for is not null
        """,
    ),
    db.step("add_transfer_reason", "alter table ticket add transfer_reason text"),

    // Naming an agent for a ticket, or ending that, needs an event too.
    db.step(
      "count_namings_as_moves",
      """
        create or replace function count_move() returns trigger language plpgsql as $$
        begin
          new.moves := old.moves + ((new.status, new.team_id, new.agent_id, new.waits_for)
            is distinct from (old.status, old.team_id, old.agent_id, old.waits_for))::int;
          return new;
        end $$
        """,
    ),

    // See dispatch.queue_of. Postgres uses no statistics for a partial index's expressions, so how
    // it reads a queue doesn't depend on what the table held when it last looked.
    db.step(
      "index_ticket_by_queue",
      """
        create index concurrently if not exists ticket_by_queue
        on ticket ((case when status = 'waiting' then team_id end), (id + 0))
        where (case when status = 'waiting' then team_id end) is not null
        """,
    ),
  ]
}
