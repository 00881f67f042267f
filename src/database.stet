// The tables, and the rules that the database keeps whichever route or program writes to it.
import server/db
import server/db_rules
import server/idempotency_sql

pub type Migrations {}

// At startup the server runs any of these that it hasn't run before. To change a table, add a step
// at the end, and never edit one that has run.
pub Migrations is db.Schema {
  steps = [
    db.app_id("186fa32094c6e3b4"),
    idempotency_sql.create_table,
    db.step(
      "create_person",
      """
        create table person (
          id bigserial primary key,
          name text not null,
          role text not null check (role in ('consultant', 'partner')),
          biography text not null,
          has_left boolean not null default false,
          token_hash bytea unique,
          constraint leavers_have_no_token check (not has_left or token_hash is null));
        insert into person (name, role, biography) values ('Administrator', 'partner', '')
        """,
    ),
    db.step(
      "create_client",
      """
        create table client (
          id bigserial primary key,
          name text not null,
          aliases text[] not null,
          contact text,
          address text,
          reuse text not null default 'none' check (reuse in ('named', 'anonymous', 'none')));
        create table taken_name (key text primary key, client_id bigint not null references client);
        create index on taken_name (client_id)
        """,
    ),
    db.step(
      "create_case_study",
      """
        create table case_study (
          id bigserial primary key,
          client_id bigint not null references client,
          heading text not null,
          text text not null,
          anonymous_heading text,
          anonymous_text text,
          check ((anonymous_heading is null) = (anonymous_text is null)));
        create index on case_study (client_id)
        """,
    ),
    db.step(
      "create_proposal",
      """
        create table proposal (
          id bigserial primary key,
          client_id bigint not null references client,
          author_id bigint not null references person,
          title text not null,
          status text not null default 'draft' check (status in ('draft', 'released')),
          revision bigint not null default 1);
        create index on proposal (client_id, id);
        create index on proposal (status, id)
        """,
    ),
    db.step(
      "create_part",
      """
        create table part (
          id bigserial primary key,
          proposal_id bigint not null references proposal on delete cascade,
          position bigint not null,
          kind text not null check (kind in ('section', 'biography', 'case_study')),
          heading text not null,
          text text not null,
          is_confidential boolean not null,
          price numeric(15, 2),
          person_id bigint references person,
          case_study_id bigint references case_study,
          version text check (version in ('named', 'anonymous')),
          check (kind = 'section' or (price is null and not is_confidential)),
          check ((kind = 'biography') = (person_id is not null)),
          check ((kind = 'case_study') = (case_study_id is not null)),
          check ((kind = 'case_study') = (version is not null)));
        create index on part (proposal_id, position)
        """,
    ),
    db.step(
      "create_comment",
      """
        create table comment (
          id bigserial primary key,
          proposal_id bigint not null references proposal on delete cascade,
          author_id bigint not null references person,
          text text not null,
          written_at timestamptz not null default now());
        create index on comment (proposal_id, id)
        """,
    ),
    db.step(
      "record_releases",
      """
        alter table proposal
          add approved_by bigint references person,
          add released_at timestamptz,
          add check ((status = 'released') = (approved_by is not null)),
          add check ((status = 'released') = (released_at is not null))
        """,
    ),
    db_rules.on_update("released_is_final", "proposal", "old.status = 'draft'"),
    db_rules.on_delete("released_is_kept", "proposal", "old.status = 'draft'"),
    db_rules.on_insert(
      "released_gains_no_part",
      "part",
      "not exists (select 1 from proposal where id = new.proposal_id and status = 'released')",
    ),
    db_rules.on_update(
      "released_parts_are_final",
      "part",
      """
        new.proposal_id = old.proposal_id
          and not exists (select 1 from proposal where id = old.proposal_id and status = 'released')
        """,
    ),
    db_rules.on_delete(
      "released_loses_no_part",
      "part",
      "not exists (select 1 from proposal where id = old.proposal_id and status = 'released')",
    ),
    db.step(
      "create_register_lock",
      "create table register_lock (changes bigint not null); insert into register_lock values (0)",
    ),
    // This has no foreign key, since deleting a source mustn't change a released clone.
    db.step("record_sources", "alter table proposal add source_id bigint"),
    db.step(
      "record_source_clients",
      "alter table proposal add source_client_id bigint references client",
    ),
    // The clients that are already stored are confirmed.
    db.step(
      "confirm_clients",
      """
        alter table client add is_confirmed boolean not null default true;
        alter table client alter is_confirmed set default false
        """,
    ),
    // This is null for a token that its holder made, or that was made before this step.
    db.step(
      "record_token_makers",
      """
        alter table person add token_maker_id bigint references person;
        create index on person (token_maker_id)
        """,
    ),
    db_rules.always(
      "token_maker_is_a_partner",
      "person",
      """
        token_maker_id is null or exists (
          select 1 from person maker
          where maker.id = person.token_maker_id and maker.role = 'partner' and not maker.has_left)
        """,
    ),
    db.step(
      "record_details",
      """
        alter table client
          add details jsonb not null default '[]',
          add former_details jsonb not null default '[]'
        """,
    ),
    // No update may touch a released proposal, so the column is filled in as it's added.
    db.step(
      "record_earlier_clients",
      """
        alter table proposal add earlier_client_ids bigint[] not null generated always as (
          case when source_client_id <> client_id then array[source_client_id] else array[]::bigint[] end
        ) stored;
        alter table proposal alter earlier_client_ids drop expression;
        alter table proposal
          alter earlier_client_ids set default array[]::bigint[],
          add check (client_id <> all (earlier_client_ids))
        """,
    ),
    db.step(
      "record_acceptances",
      """
        alter table proposal
          add accepted text[] not null default array[]::text[],
          add check (status = 'released' or cardinality(accepted) = 0)
        """,
    ),
    db.step(
      "mark_standard_sections",
      """
        alter table part
          add is_standard boolean not null default false,
          add check (kind = 'section' or not is_standard)
        """,
    ),
  ]
}
