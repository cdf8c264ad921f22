// The tables, and how people's accounts work.
import server/api_keys_sql
import server/db
import server/db_group
import server/idempotency_sql
import server/members
import server/members_sql
import server/session_sql

// A session lasts for a long shift.
pub const accounts: members_sql.Accounts = members_sql.Accounts {
  options: members.Options { lifetime: 16h },
}

pub type Migrations {}

// At startup the server runs any of these that it hasn't run before. To change a table, add a step
// at the end, and never edit one that has run.
pub Migrations is db.Schema {
  steps = [
    // Another app has another id, so neither starts on the other's database.
    db.app_id("904b3c2f6c2ae2c8"),
    members_sql.create_table,
    session_sql.create_table,
    idempotency_sql.create_table,
    db.step(
      "create_machine",
      "create table machine (id bigserial primary key, name text not null unique)",
    ),
    db_group.create_table,
    // A layout is always read and replaced whole, so it's one JSON value.
    db.step(
      "create_plan",
      """
        create table plan (
          machine_id bigint primary key references machine,
          job text not null,
          layout jsonb not null)
        """,
    ),
    api_keys_sql.create_table,
    db.step(
      "create_loading",
      """
        create table loading (
          machine_id bigint primary key references machine,
          layout jsonb not null,
          reported_at timestamptz not null)
        """,
    ),
    db.step(
      "create_confirmed_move",
      """
        create table confirmed_move (
          id bigserial primary key,
          machine_id bigint not null references machine,
          move jsonb not null);
        create index confirmed_move_by_machine on confirmed_move (machine_id, id)
        """,
    ),
    // An older build just refuses these moves, as it always has.
    db.step(
      "add_loading_under_way",
      "alter table loading add column under_way jsonb not null default '[]'",
    ).ignorable(),
    // An older build goes by the last report that it accepted, as it always has.
    db.step(
      "add_loading_is_outdated",
      "alter table loading add column is_outdated boolean not null default false",
    ).ignorable(),
    // This isn't ignorable, since an older build would record a move and leave these their turns.
    db.step(
      "add_loading_held_over",
      "alter table loading add column held_over jsonb not null default '[]'",
    ),
    // An older build still records a refusal in `loading`, without its message.
    db.step(
      "create_refused_report",
      """
        create table refused_report (
          machine_id bigint primary key references machine,
          message text not null)
        """,
    ).ignorable(),
    // This isn't ignorable, since an older build can't read a layout that has a part twice.
    db.step(
      "add_loading_reel_places",
      "alter table loading add column reel_places jsonb not null default '[]'",
    ),
    // Only a confirmation without `from` reads this, and an older build refuses those.
    db.step(
      "add_loading_earlier_counts",
      `alter table loading add column earlier_counts jsonb not null default '{}'`,
    ).ignorable(),
    // This isn't ignorable, since an older build would record a move and leave these their turns.
    db.step(
      "add_loading_displaced",
      "alter table loading add column displaced jsonb not null default '[]'",
    ),
    // This starts from the reels that are known to have come off, by a report or a confirmation.
    db.step(
      "add_loading_losses",
      """
        alter table loading add column losses jsonb not null default '[]';
        update loading set losses = (
          select coalesce(jsonb_agg(jsonb_build_object('part', part, 'had', had)), '[]') from (
            select key as part, value::int as had from jsonb_each_text(earlier_counts)
            union
            select move->>'part', 1 from confirmed_move
            where machine_id = loading.machine_id and move->>'to' = 'holding'
          ) as lost)
        """,
    ),
  ]
}
