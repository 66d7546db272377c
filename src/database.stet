// The tables. `stet test` checks every statement in the program against them.
import server/db
import server/idempotency_sql
import server/jobs_sql

pub type Migrations {}

// At startup the server runs any of these that it hasn't run before. To change a table, add a step
// at the end, and never edit one that has run.
pub Migrations is db.Schema {
  steps = [
    // Another app has another id, so neither starts on the other's database. Only change it if you
    // copy this project to begin a new app.
    db.app_id("971eaaedde5dbf1e"),
    idempotency_sql.create_table,
    jobs_sql.create_calls_table,
    db.step(
      "create_account",
      """
        create table account (
          id bigserial primary key,
          name text not null,
          role text not null,
          token_hash bytea unique);
        insert into account (name, role) values ('admin', 'lead')
        """,
    ),
    db.step(
      "create_team",
      "create table team (id bigserial primary key, name text not null unique)",
    ),

    // Each save of the rules is a new version, so a ticket's history can point at the old ones.
    db.step(
      "create_rule",
      """
        create table rule_list (
          version bigint primary key,
          saved_by bigint not null references account,
          saved_at timestamptz not null default now());
        insert into rule_list (version, saved_by) values (0, 1);
        create table rule (
          version bigint not null references rule_list,
          position bigint not null,
          name text not null,
          condition text not null,
          team_id bigint not null references team,
          primary key (version, position))
        """,
    ),
  ]
}
