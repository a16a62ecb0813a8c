// The tables, and the rules that the database keeps about them.
import server/db
import server/db_rules
import server/idempotency_sql

pub type Migrations {}

// At startup the server runs any of these that it hasn't run before. To change a table, add a step
// at the end, and never edit one that has run.
pub Migrations is db.Schema {
  steps = [
    db.app_id("e9c921d7a61f5bcd"),
    idempotency_sql.create_table,
    db.step(
      "create_account",
      """
        create table account (
          id bigserial primary key,
          name text not null,
          role text not null check (role in ('worker', 'manager')),
          token_hash bytea unique);
        insert into account (name, role) values ('admin', 'manager')
        """,
    ),
    db.step(
      "create_design",
      """
        create table design (
          id bigserial primary key,
          name text not null,
          name_key text not null unique)
        """,
    ),
    db.step(
      "create_drying_time",
      """
        create table drying_time (
          stage text primary key,
          seconds bigint not null check (seconds between 0 and 31622400));
        insert into drying_time (stage, seconds)
        values ('clean', 1800), ('coated', 3600), ('exposed', 1800), ('printed', 0)
        """,
    ),
    db.step(
      "create_screen",
      """
        create table screen (
          id bigserial primary key,
          label text not null,
          label_key text not null unique,
          stage text not null default 'clean' references drying_time,
          design_id bigint references design,
          moved_at timestamptz,
          constraint has_design_once_exposed
            check ((design_id is not null) = (stage in ('exposed', 'printed'))),
          constraint has_time_once_moved check (moved_at is not null or stage = 'clean'));
        create index screen_by_stage on screen (stage, id)
        """,
    ),
    db.step(
      "create_stage_change",
      """
        create table stage_change (
          id bigserial primary key,
          screen_id bigint not null references screen,
          from_stage text not null,
          to_stage text not null,
          design_id bigint references design,
          moved_by bigint not null references account,
          moved_at timestamptz not null);
        create index stage_change_by_screen on stage_change (screen_id, id)
        """,
    ),
    db.step(
      "create_customer_order",
      """
        create table customer_order (
          id bigserial primary key,
          customer text not null,
          design_id bigint not null references design,
          is_reorder boolean not null,
          status text not null default 'pending'
            check (status in ('pending', 'fulfilled', 'canceled')),
          entered_at timestamptz not null default date_trunc('milliseconds', clock_timestamp()));
        create index customer_order_by_design on customer_order (design_id, id);
        create index customer_order_by_status on customer_order (status, id)
        """,
    ),
    db.step(
      "index_pending_reorders",
      """
        create index pending_reorder_by_design on customer_order (design_id, id)
        where is_reorder and status = 'pending'
        """,
    ),

    // moves.stet refuses a bad move and says why. These stop one from any other route or program.
    db_rules.on_update(
      "stages_in_order",
      "screen",
      """
        new.stage = old.stage or (old.stage, new.stage) in
          (('clean', 'coated'), ('coated', 'exposed'), ('exposed', 'printed'), ('printed', 'clean'))
        """,
    ),
    db_rules.on_update(
      "dries_before_moving",
      "screen",
      """
        new.stage = old.stage or old.moved_at is null or new.moved_at >= old.moved_at
          + (select seconds from drying_time where stage = old.stage) * interval '1 second'
        """,
    ),
    db_rules.on_update(
      "reorder_holds_screen",
      "screen",
      """
        new.design_id is not distinct from old.design_id or not exists (
          select 1 from customer_order
          where design_id = old.design_id and is_reorder and status = 'pending')
        """,
    ),
    db_rules.on_update(
      "move_is_recorded",
      "screen",
      """
        new.stage = old.stage or exists (
          select 1 from stage_change
          where screen_id = new.id and from_stage = old.stage and to_stage = new.stage
            and moved_at = new.moved_at)
        """,
    ),
    db_rules.on_update("history_is_final", "stage_change", "false"),
    db_rules.on_delete("history_is_kept", "stage_change", "false"),

    // `dries_before_moving` compares two times that a writer supplies, so these keep both honest.
    // A move is dated between the start of its transaction and the commit. An honest one only
    // misses that if the clock is set back meanwhile.
    db_rules.on_update(
      "move_is_dated_now",
      "screen",
      """
        new.stage = old.stage
          or new.moved_at between date_trunc('milliseconds', now()) and clock_timestamp()
        """,
      message: "The clock was set back during the move, so it wasn't made. Try again.",
    ),
    db_rules.on_update(
      "time_changes_by_moving",
      "screen",
      "new.stage <> old.stage or new.moved_at is not distinct from old.moved_at",
    ),

    // The history is exactly the moves that were made. Each move is its screen's last row, and each
    // new row is what brings the history up to date with its screen.
    db_rules.on_insert(
      "screen_starts_clean",
      "screen",
      "new.stage = 'clean' and new.moved_at is null",
    ),
    db_rules.on_update(
      "move_ends_history",
      "screen",
      """
        new.stage = old.stage or (
          select from_stage = old.stage and to_stage = new.stage and moved_at = new.moved_at
            and design_id is not distinct from coalesce(new.design_id, old.design_id)
          from stage_change where screen_id = new.id order by id desc limit 1)
        """,
    ),
    db_rules.drop("move_is_recorded"),  // `move_ends_history` asks for more.
    db_rules.on_insert(
      "history_follows_screen",
      "stage_change",
      """
        new.id = (select max(id) from stage_change where screen_id = new.screen_id)
        and exists (
          select 1 from screen
          where id = new.screen_id and stage = new.to_stage and moved_at = new.moved_at)
        and (
          select to_stage = new.to_stage and moved_at = new.moved_at
          from stage_change where screen_id = new.screen_id and id < new.id
          order by id desc limit 1) is not true
        """,
    ),

    // A repeat order starts a hold, and only closing that order ends it.
    db_rules.on_insert(
      "later_order_is_reorder",
      "customer_order",
      """
        new.is_reorder or not exists (
          select 1 from customer_order where design_id = new.design_id and id < new.id)
        """,
    ),
    db_rules.on_update(
      "order_keeps_its_terms",
      "customer_order",
      "new.id = old.id and new.design_id = old.design_id and new.is_reorder = old.is_reorder",
    ),
    db_rules.on_update(
      "order_stays_closed",
      "customer_order",
      "old.status = 'pending' or new.status = old.status",
    ),
    db_rules.on_delete("order_is_kept", "customer_order", "false"),

    // A hold finds its screens by their design, and a history finds its screen by the id.
    db_rules.on_update(
      "screen_keeps_its_design",
      "screen",
      "old.design_id is null or new.design_id is null or new.design_id = old.design_id",
    ),
    db_rules.on_update("screen_keeps_its_id", "screen", "new.id = old.id"),
    db_rules.on_delete("screen_is_kept", "screen", "false"),

    // `later_order_is_reorder` goes by ids, which aren't committed in order.
    db_rules.on_insert(
      "design_has_one_first_order",
      "customer_order",
      """
        new.is_reorder or not exists (
          select 1 from customer_order
          where design_id = new.design_id and id <> new.id and not is_reorder)
        """,
    ),

    // `match_key` is a name's `names.key`, or null if the row's writer didn't give it one. It isn't
    // unique, since earlier releases stored twins. A row that this release adds has the same key in
    // its unique column too, where theirs have one that ignores only case and outer spaces.
    db.step(
      "add_design_match_key",
      """
        alter table design add column match_key text;
        create index design_by_match_key on design (match_key)
        """,
    ),
    db.step(
      "add_screen_match_key",
      """
        alter table screen add column match_key text;
        create index screen_by_match_key on screen (match_key)
        """,
    ),

    // A color's name is spelled as it was first typed, and `position` gives the printing order.
    db.step(
      "create_design_color",
      """
        create table design_color (
          design_id bigint not null references design,
          name text not null,
          position bigint not null,
          primary key (design_id, name))
        """,
    ),

    // The foreign key keeps a screen's color one of its design's, whichever of them is changed.
    db.step(
      "add_screen_color",
      """
        alter table screen add column color text,
          add constraint color_is_its_designs foreign key (design_id, color) references design_color,
          add constraint color_needs_stencil check (color is null or design_id is not null);
        create index screen_by_color on screen (design_id, color)
        """,
    ),

    // This has no foreign key, since the history outlasts a color that its design has dropped.
    db.step("add_stage_change_color", "alter table stage_change add column color text"),
    db_rules.on_update(
      "move_records_color",
      "screen",
      """
        new.stage = old.stage or (
          select color is not distinct from coalesce(new.color, old.color)
          from stage_change where screen_id = new.id order by id desc limit 1)
        """,
    ),
    db.step(
      "add_screen_spoiled",
      """
        alter table screen add column spoiled boolean not null default false,
          add constraint spoiled_needs_stencil check (not spoiled or design_id is not null)
        """,
    ),
  ]
}
