// The tables. `stet test` checks every statement in the program against them.
import server/db
import server/db_rules
import server/idempotency_sql

pub type Migrations {}

// At startup the server runs any of these that it hasn't run before. To change a table, add a step
// at the end, and never edit one that has run. For a rule that spans rows, such as a total, add a
// step from server/db_rules (`stet doc SQL-RULES.checked`).
pub Migrations is db.Schema {
  steps = [
    // Another app has another id, so neither starts on the other's database. Only change it if you
    // copy this project to begin a new app.
    db.app_id("264cb36bc2d98c6f"),
    idempotency_sql.create_table,
    db.step(
      "create_account",
      """
        create table account (
          id bigserial primary key,
          name text not null,
          role text not null,
          token_hash bytea unique);
        insert into account (name, role) values ('admin', 'admin')
        """,
    ),
    // The label's columns are as they were transcribed. The `own` ones begin as copies of those,
    // and are what the specimen displays while it's in no event.
    db.step(
      "create_specimen",
      """
        create table specimen (
          id bigserial primary key,
          department text not null,
          catalog_number text not null,
          taxon text,
          label_collector text,
          label_place text,
          label_date text,
          own_collector text,
          own_place text,
          own_date text,
          constraint cataloged_once unique (catalog_number, department));
        create index specimen_by_department on specimen (department, id)
        """,
    ),
    db_rules.on_update(
      "label_is_never_altered",
      "specimen",
      """
        new.label_collector is not distinct from old.label_collector
          and new.label_place is not distinct from old.label_place
          and new.label_date is not distinct from old.label_date
        """,
    ),
    db_rules.on_delete("label_is_never_deleted", "specimen", "false"),
    // A value in `membership` is an exception, which is displayed in place of the event's.
    db.step(
      "create_event",
      """
        create table collector (id bigserial primary key, name text not null unique);
        create table place (id bigserial primary key, name text not null unique);
        create table event (
          id bigserial primary key,
          collector_id bigint references collector,
          place_id bigint references place,
          date text);
        create index event_by_collector on event (collector_id, id);
        create index event_by_place on event (place_id, id);
        create table membership (
          specimen_id bigint primary key references specimen,
          event_id bigint not null references event,
          collector text,
          place text,
          date text);
        create index membership_by_event on membership (event_id, specimen_id)
        """,
    ),
    db.step(
      "add_is_detached",
      "alter table specimen add is_detached boolean not null default false",
    ),
    // What the label still said after the specimen's last correction. A null is worked out from the
    // other columns.
    db.step(
      "add_last_known",
      "alter table specimen add last_known_place text, add last_known_date text",
    ),
    // Two long texts wouldn't fit in a unique index, so gazetteer_store looks for repeats itself.
    db.step(
      "create_gazetteer_entry",
      """
        create table gazetteer_entry (
          id bigserial primary key,
          place text not null,
          relation text not null check (relation in ('within', 'same_as')),
          other text not null)
        """,
    ),
  ]
}
