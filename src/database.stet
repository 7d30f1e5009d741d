// The tables. `stet test` checks every statement in the program against them.
import server/db
import server/db_rules
import server/idempotency_sql

pub type Migrations {}

// At startup the server runs any of these that it hasn't run before. To change a table, add a step
// at the end, and never edit one that has run. For a rule that spans rows, such as a total, add a
// step from server/db_rules (`stet doc SQL-RULES.checked`).
pub Migrations is db.Schema {
  steps = [
    // Another app has another id, so neither starts on the other's database. Only change it if you
    // copy this project to begin a new app.
    db.app_id("92600efd1e8d8c5c"),
    idempotency_sql.create_table,
    db.step(
      "create_account",
      """
        create table account (
          id bigserial primary key,
          name text not null,
          role text not null,
          token_hash bytea unique);
        insert into account (name, role) values ('admin', 'admin')
        """,
    ),
    db.step(
      "create_reservoir",
      "create table reservoir (id bigserial primary key, name text not null unique)",
    ),
    db.step(
      "create_volume_table",
      """
        create table volume_table (
          reservoir_id bigint not null references reservoir,
          from_day date not null,
          outlet_level_mm bigint not null,
          full_level_mm bigint not null check (full_level_mm > outlet_level_mm),
          levels_mm bigint[] not null,
          volumes_m3 bigint[] not null check (cardinality(volumes_m3) = cardinality(levels_mm)),
          primary key (reservoir_id, from_day))
        """,
    ),
    db.step(
      "create_reading",
      """
        create table reading (
          reservoir_id bigint not null references reservoir,
          day date not null,
          level_mm bigint,
          inflow_m3 bigint check (inflow_m3 >= 0),
          entered_by bigint not null references account,
          entered_at timestamptz not null default now(),
          primary key (reservoir_id, day),
          check (level_mm is not null or inflow_m3 is not null))
        """,
    ),
    db.step(
      "create_zone",
      """
        create table supply_zone (
          id bigserial primary key,
          name text not null unique,
          season_starts bigint[] not null);
        create table zone_source (
          zone_id bigint not null references supply_zone,
          reservoir_id bigint not null references reservoir,
          primary key (zone_id, reservoir_id))
        """,
    ),
    db.step(
      "create_drought_policy",
      """
        create table drought_policy (
          zone_id bigint primary key references supply_zone,
          policy jsonb not null)
        """,
    ),
    db.step(
      "create_confirmation",
      """
        create table confirmation (
          id bigserial primary key,
          zone_id bigint not null references supply_zone,
          day date not null,
          stage text not null,
          fullness_percent numeric(5, 2),
          confirmed_by bigint not null references account,
          confirmed_at timestamptz not null default now());
        create index confirmation_by_zone on confirmation (zone_id, id)
        """,
    ),
    db_rules.on_update("confirmation_is_final", "confirmation", "false"),
    db_rules.on_delete("confirmation_is_kept", "confirmation", "false"),
    db.step(
      "first_admin_has_no_stored_token",
      """
        update account set token_hash = null where id = 1;
        alter table account add check (id <> 1 or token_hash is null)
        """,
    ).ignorable(),
    db.step(
      "create_zone_change",
      """
        create table zone_change (
          zone_id bigint not null references drought_policy,
          from_day date not null,
          reservoir_ids bigint[],
          ranked_ids bigint[] check (cardinality(ranked_ids) > 0 and ranked_ids <@ reservoir_ids),
          policy jsonb,
          primary key (zone_id, from_day),
          check ((reservoir_ids is null) = (ranked_ids is null)),
          check (reservoir_ids is not null or policy is not null))
        """,
    ),
    db.step(
      "add_estimated_level",
      """
        alter table reading
          add column estimated_level_mm bigint,
          drop constraint reading_check,
          add constraint reading_has_a_value
            check (level_mm is not null or estimated_level_mm is not null or inflow_m3 is not null)
            not valid
        """,
    ),
    // This reads every row, so it's kept out of the step that locks the table.
    db.step("validate_readings", "alter table reading validate constraint reading_has_a_value"),
  ]
}
