// The tables, and the rules that the database keeps whichever route writes to it.
import server/db
import server/db_rules
import server/idempotency_sql

pub type Migrations {}

// To change a table, add a step at the end. Never edit one that has run.
pub Migrations is db.Schema {
  steps = [
    db.app_id("f65f7eff52278064"),
    idempotency_sql.create_table,
    db.step(
      "create_account",
      """
        create table account (
          id bigserial primary key,
          name text not null,
          role text not null check (role in ('clerk', 'reviewer')),
          token_hash bytea unique)
        """,
    ),
    db.step(
      "create_places",
      """
        create table center (code text primary key, name text not null);
        create table city (code text primary key, name text not null, requirements jsonb not null)
        """,
    ),
    db.step(
      "create_application",
      """
        create table application (
          id bigserial primary key,
          center text not null references center,
          recorded_by bigint not null references account,
          applied_on date not null,
          version bigint not null default 1,
          facts jsonb not null,
          city text not null generated always as (facts ->> 'city') stored references city);
        create index application_by_center on application (center, id);
        create index application_by_city on application (city, id)
        """,
    ),
    db.step(
      "create_approval",
      """
        create table approval (
          id bigserial primary key,
          application_id bigint not null references application,
          kind text not null,
          seen jsonb not null,
          approved_by bigint not null references account,
          approved_at timestamptz not null default now(),
          reopened_at timestamptz);
        create index approval_by_application on approval (application_id, id)
        """,
    ),
    db_rules.on_update("reopened_for_good", "approval", "old.reopened_at is null"),
    db.step(
      "create_rejection",
      """
        create table rejection (
          id bigserial primary key,
          application_id bigint not null references application,
          kind text not null,
          reason text not null,
          rejected_by bigint not null references account,
          rejected_at timestamptz not null default now(),
          resolution text,
          resolved_by bigint references account,
          resolved_at timestamptz,
          check (num_nulls(resolution, resolved_by, resolved_at) in (0, 3)));
        create index rejection_by_application on rejection (application_id, id)
        """,
    ),
    db_rules.on_update("resolved_for_good", "rejection", "old.resolved_at is null"),
    db_rules.on_delete("rejection_is_kept", "rejection", "false"),
    // Approvals and rejections stay with the application that they were made on, so a merge has
    // none to move or to lose.
    db.step(
      "add_merges",
      """
        alter table application
          add merged_into bigint references application,
          add merged_by bigint references account,
          add merged_at timestamptz,
          add check (num_nulls(merged_into, merged_by, merged_at) in (0, 3));
        create index application_by_merge on application (merged_into) where merged_into is not null
        """,
    ),
    db_rules.on_update("date_never_slips", "application", "new.applied_on <= old.applied_on"),
    db_rules.always(
      "merged_into_earliest_unmerged",
      "application",
      """
        merged_into is null or exists (
          select 1 from application target
          where target.id = application.merged_into
            and target.merged_into is null and target.applied_on <= application.applied_on)
        """,
    ),
    db.step(
      "add_clues",
      """
        alter table application add clues text[] not null;
        create index application_by_clue on application using gin (clues) with (fastupdate = off)
        """,
    ),
    db.step("add_applicant_token", "alter table application add token_hash bytea unique"),
    // An approval that wasn't marked would count again once the rejection was resolved. Only
    // the server keeps this across a merge, since a rule that followed merged_into would make all
    // writers take turns. It alone keeps the same rule for facts too, since SQL can't compare their
    // spellings.
    db_rules.always(
      "rejected_check_is_reopened",
      "approval",
      """
        reopened_at is not null or not exists (
          select 1 from rejection
          where rejection.application_id = approval.application_id
            and rejection.kind = approval.kind and rejection.resolved_at is null)
        """,
    ),
    db_rules.on_update(
      "merged_for_good",
      "application",
      "old.merged_into is null or new.merged_into is not null",
    ),
    db_rules.on_delete("approval_is_kept", "approval", "false"),
    // These are Unicode's default ignorable characters, which a key leaves out.
    db.step(
      "clean_clues",
      """
        update application set clues = array(
          select normalize(trim(regexp_replace(regexp_replace(clue, unseen, '', 'g'), ' +', ' ', 'g')))
          from unnest(clues) clue)
        from (
          select '[\\u00ad\\u034f\\u061c\\u115f\\u1160\\u17b4\\u17b5\\u180b-\\u180f\\u200b-\\u200f'
            || '\\u202a-\\u202e\\u2060-\\u206f\\u3164\\ufe00-\\ufe0f\\ufeff\\uffa0\\ufff0-\\ufff8'
            || '\\U0001bca0-\\U0001bca3\\U0001d173-\\U0001d17a\\U000e0000-\\U000e0fff]' as unseen
        ) pattern
        where array_to_string(clues, '') ~ unseen
        """,
    ),
    // A clue that an application lost, and the rejections that it had at the time.
    db.step(
      "create_former_clue",
      """
        create table former_clue (
          id bigserial primary key,
          application_id bigint not null references application,
          clue text not null,
          rejection_ids bigint[] not null);
        create index former_clue_by_application on former_clue (application_id);
        create index former_clue_by_clue on former_clue (clue)
        """,
    ),
    // A key has a straight apostrophe in place of each of these.
    db.step(
      "straighten_clues",
      """
        update application set clues = array(
          select regexp_replace(clue, '[\\u2018\\u2019\\u02bc]', chr(39), 'g') from unnest(clues) clue)
        where array_to_string(clues, '') ~ '[\\u2018\\u2019\\u02bc]';
        update former_clue set clue = regexp_replace(clue, '[\\u2018\\u2019\\u02bc]', chr(39), 'g')
        where clue ~ '[\\u2018\\u2019\\u02bc]'
        """,
    ),
    // A ruling stands until it has an `ended_at`. An older build would change facts without ending
    // it, so that mustn't start.
    db.step(
      "create_ruling",
      """
        create table ruling (
          id bigserial primary key,
          application_id bigint not null references application,
          other bigint not null references application check (other <> application_id),
          verdict text not null check (verdict in ('same', 'different')),
          reason text not null,
          ruled_by bigint not null references account,
          ruled_at timestamptz not null default now(),
          ended_at timestamptz);
        create index ruling_by_application on ruling (application_id, other);
        create index ruling_by_other on ruling (other);
        create unique index one_standing_ruling
          on ruling (least(application_id, other), greatest(application_id, other))
          where ended_at is null
        """,
    ).block_rollback(),
    db_rules.on_update("ended_for_good", "ruling", "old.ended_at is null"),
    db_rules.on_delete("ruling_is_kept", "ruling", "false"),
    // Only a correction moves a date later. It raises the version, and changes no fact.
    db_rules.on_update(
      "later_date_is_a_correction",
      "application",
      """
        new.applied_on <= old.applied_on
          or (new.merged_into is null and new.version > old.version and new.facts = old.facts)
        """,
    ).ignorable(),
    db_rules.drop("date_never_slips").ignorable(),
    // This goes by clues and not by facts, since a merged row also has those of the other side,
    // whose birth date was the same. An older build would save facts without these.
    db.step(
      "add_number_clues",
      """
        update application set clues = clues || array(
          select distinct words[2] || ' ' || words[1] || ' ' || (facts ->> 'birth_date')
          from unnest(clues) clue, string_to_array(clue, ' ') words
          where words[1] in ('passport', 'national_id', 'driving_license'))
        """,
    ).block_rollback(),
    db.step(
      "index_ruling_by_clue",
      "create index ruling_by_clue on ruling (('ruling ' || id::text))",
    ),
    // From here on, each row has the date of its own form. An older build would show that for a
    // combined application, and not the earliest.
    db_rules.always(
      "merged_into_unmerged",
      "application",
      """
        merged_into is null or exists (
          select 1 from application target
          where target.id = application.merged_into and target.merged_into is null)
        """,
    ).block_rollback(),
    db_rules.drop("merged_into_earliest_unmerged"),
    // A form's date doesn't change with its facts, or as it's merged into another. A later date
    // raises the version, unless the application has another form that may be the earliest.
    db_rules.on_update(
      "new_date_is_a_correction",
      "application",
      """
        new.applied_on = old.applied_on or (
          new.facts = old.facts and new.merged_into is not distinct from old.merged_into and (
            new.applied_on < old.applied_on or new.version > old.version
              or new.merged_into is not null
              or exists (select 1 from application source where source.merged_into = new.id)))
        """,
    ),
    db_rules.drop("later_date_is_a_correction"),
  ]
}
