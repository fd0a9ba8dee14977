// The steps that built the database, oldest first, in a group for each upgrade. Later ones alter
// what earlier ones made, so see src/database.stet for what holds today.
//
// Never edit a step that has run, or a constant that one uses. To change a table, add a group here,
// and list it at the end of `database.Upgrade`.
import server/db { Step }
import server/db_rules
import server/idempotency_sql
import server/session_sql

pub const first_tables: List<Step> = [
  // Another app has another id, so neither starts on the other's database.
  db.app_id("3f0a793be591da5c"),
  db.step(
    "create_clerk",
    "create table clerk (name text primary key, password_hash text not null)",
  ),
  session_sql.create_table,
  idempotency_sql.create_table,
  db.step(
    "create_batch",
    """
      create table batch (
        id bigserial primary key,
        file_name text not null,
        uploaded_by text not null references clerk,
        uploaded_at timestamptz not null default now(),
        line_count bigint not null check (line_count > 0),
        rejected_count bigint not null check (rejected_count between 0 and line_count));
      create table batch_line (
        batch_id bigint not null references batch,
        number bigint not null,
        text text not null,
        verdict text not null,
        problems jsonb not null,
        primary key (batch_id, number))
      """,
  ),
  db.step(
    "add_sign_off",
    """
      alter table batch
        add signed_off_by text references clerk,
        add signed_off_at timestamptz,
        add constraint sign_off_is_dated check ((signed_off_by is null) = (signed_off_at is null)),
        add constraint signed_off_by_second_clerk check (signed_off_by <> uploaded_by),
        add constraint signed_off_only_if_accepted check (signed_off_by is null or rejected_count = 0);
      alter table batch add status text not null generated always as (
        case when signed_off_by is not null then 'ready'
          when rejected_count = 0 then 'accepted'
          else 'rejected' end) stored
      """,
  ),
  db_rules.on_update("sign_off_is_final", "batch", "old.signed_off_by is null"),
  db.step("index_batch_status", "create index batch_by_status on batch (status, id)"),
]

// Earlier builds keep this group's rules too, so none of its steps has to stop a rollback.
pub const final_uploads: List<Step> = [
  db_rules.on_update(
    "upload_is_final",
    "batch",
    """
      (new.id, new.file_name, new.uploaded_by, new.uploaded_at, new.line_count, new.rejected_count)
      = (old.id, old.file_name, old.uploaded_by, old.uploaded_at, old.line_count, old.rejected_count)
      """,
  ).ignorable(),
  db_rules.on_update("line_is_final", "batch_line", "false").ignorable(),
  // This keeps the batch too, since its lines refer to it.
  db_rules.on_delete("line_is_kept", "batch_line", "false").ignorable(),

  // A batch's status comes from its counts, so they're checked against its lines when it's added,
  // and again when it's signed off. This rule and the next aren't from db_rules, whose triggers
  // run for each line, and made a large upload take over twice as long. They raise the code that
  // db_rules does, so a breach gets a 500 and is logged with the rule's name.
  db.step(
    "counts_match_lines",
    """
      create function counts_match_lines() returns trigger language plpgsql as $$
      begin
        if (new.line_count, new.rejected_count) <> (
          select count(*), count(*) filter (where verdict <> 'accepted')
          from batch_line where batch_id = new.id)
        then raise sqlstate '23R01' using constraint = 'counts_match_lines';
        end if;
        return null;
      end $$;
      create constraint trigger counts_match_lines after insert or update of signed_off_by on batch
        initially deferred for each row execute function counts_match_lines()
      """,
  ).ignorable(),
  // Lines are numbered from 1 to their batch's count. Every such number is taken once the batch
  // has been committed, so no line can be added after that.
  db.step(
    "line_is_counted",
    """
      create function line_is_counted() returns trigger language plpgsql as $$
      begin
        if exists (
          select from added group by batch_id
          having min(number) < 1 or max(number) > (select line_count from batch where id = batch_id))
        then raise sqlstate '23R01' using constraint = 'line_is_counted';
        end if;
        return null;
      end $$;
      create trigger line_is_counted after insert on batch_line referencing new table as added
        for each statement execute function line_is_counted()
      """,
  ).ignorable(),
  // Otherwise those two would take a writer's temporary table for ours, if it had the same name.
  db.step(
    "fix_search_paths",
    """
      do $$ begin
        execute format('alter function counts_match_lines set search_path = %I, pg_temp', current_schema());
        execute format('alter function line_is_counted set search_path = %I, pg_temp', current_schema());
      end $$
      """,
  ).ignorable(),
]

pub const first_passwords: List<Step> = [
  // Nothing recorded earlier changes, so the clerks who are already there have to make one too.
  // An earlier build would let them reach batches without it, so it mustn't start.
  db.step(
    "add_must_change_password",
    "alter table clerk add must_change_password boolean not null default true",
  ).block_rollback(),
]

pub const corrections: List<Step> = [
  // The two foreign keys make a batch and its replacement name each other, so neither can have a
  // second. A generated column can't be altered, so `status` is made again, with its index.
  // An earlier build can't read the new status, and only keeps a batch's last uploader from
  // signing it off, so it mustn't start.
  db.step(
    "add_replacements",
    """
      alter table batch
        add replaces bigint,
        add replaced_by bigint,
        add unique (id, replaces),
        add unique (id, replaced_by),
        add constraint replaces_an_earlier_batch check (replaces < id),
        add constraint replaced_only_if_rejected check (replaced_by is null or rejected_count > 0),
        drop status;
      alter table batch
        add constraint replaces_is_mutual foreign key (replaces, id)
          references batch (id, replaced_by) initially deferred,
        add constraint replaced_by_is_mutual foreign key (replaced_by, id)
          references batch (id, replaces),
        add status text not null generated always as (
          case when signed_off_by is not null then 'ready'
            when rejected_count = 0 then 'accepted'
            when replaced_by is not null then 'replaced'
            else 'rejected' end) stored;
      create index batch_by_status on batch (status, id)
      """,
  ).block_rollback(),
  db_rules.on_update(
    "replaces_is_final",
    "batch",
    "new.replaces is not distinct from old.replaces",
  ),

  // This is null in a first upload, where it's the line's own number.
  db.step("add_first_number", "alter table batch_line add first_number bigint"),
  db_rules.on_update(
    "signer_had_no_part",
    "batch",
    """
      not exists (
        with recursive earlier as (
          select replaces, uploaded_by from batch where id = new.replaces
          union all
          select batch.replaces, batch.uploaded_by from batch join earlier on batch.id = earlier.replaces)
        select from earlier where earlier.uploaded_by = new.signed_off_by)
      """,
  ),
]

// The clerk who signed off the batch `new` uploaded neither it nor one that led to it, by any name.
const signer_is_none_of_the_uploaders: Literal = """
  not exists (
    with recursive led_here as (
      select new.replaces, new.uploaded_by
      union all
      select batch.replaces, batch.uploaded_by from batch join led_here on batch.id = led_here.replaces)
    select from led_here
      join clerk_name uploader on uploader.name = led_here.uploaded_by
      join clerk_name signer on signer.clerk_id = uploader.clerk_id
    where signer.name = new.signed_off_by)
  """

pub const renames: List<Step> = [
  // A clerk's id is the name that they were added under, so stored sessions and idempotency keys
  // still find them. `clerk_name` has every name that anyone has had, and a batch refers to the
  // one that its clerk had at the time. An earlier build takes a name for an id, so it mustn't
  // start.
  db.step(
    "add_clerk_names",
    """
      alter table clerk rename name to id;
      alter table clerk add name text unique;
      update clerk set name = id;
      create table clerk_name (name text primary key, clerk_id text not null, unique (clerk_id, name));
      insert into clerk_name select name, id from clerk;
      alter table clerk_name add foreign key (clerk_id) references clerk initially deferred;
      alter table clerk
        alter name set not null,
        add constraint name_is_own foreign key (id, name) references clerk_name (clerk_id, name);
      alter table batch
        drop constraint batch_uploaded_by_fkey,
        drop constraint batch_signed_off_by_fkey,
        add constraint batch_uploaded_by_fkey foreign key (uploaded_by) references clerk_name,
        add constraint batch_signed_off_by_fkey foreign key (signed_off_by) references clerk_name
      """,
  ).block_rollback(),
  db_rules.on_update("name_is_final", "clerk_name", "false"),
  db_rules.on_delete("name_is_kept", "clerk_name", "false"),

  // The earlier rules on signers only compare names, and this one compares whose they are.
  db_rules.on_update("signer_is_another_clerk", "batch", signer_is_none_of_the_uploaders),
]

pub const repeats: List<Step> = [
  // Batches have the same digest if their lines have the same texts, in the same order. A NUL
  // parts the texts, since none can have one. A trigger records it at the commit, with its
  // owner's rights, so that another program's batches count too. An earlier build signs off a
  // repeat without asking, so it mustn't start.
  db.step(
    "add_digests",
    """
      create table batch_digest (batch_id bigint primary key references batch, digest bytea not null);
      create index batch_by_digest on batch_digest (digest, batch_id);
      create function digest_of_lines(bigint) returns bytea language sql as $$
        select sha256(string_agg(convert_to(text, 'UTF8'), decode('00', 'hex') order by number))
        from batch_line where batch_id = $1 $$;
      create function record_digest() returns trigger language plpgsql security definer as $$
      begin
        insert into batch_digest values (new.id, digest_of_lines(new.id));
        return null;
      end $$;
      do $$ begin
        execute format('alter function digest_of_lines set search_path = %I, pg_temp', current_schema());
        execute format('alter function record_digest set search_path = %I, pg_temp', current_schema());
      end $$;
      create constraint trigger record_digest after insert on batch initially deferred
        for each row when (new.rejected_count = 0) execute function record_digest();
      insert into batch_digest select id, digest_of_lines(id) from batch
      where rejected_count = 0 and exists (select from batch_line where batch_id = id)
      """,
  ).block_rollback(),
  db_rules.on_update("digest_is_final", "batch_digest", "false"),
  db_rules.on_delete("digest_is_kept", "batch_digest", "false"),
]

pub const imported_sign_offs: List<Step> = [
  // `signer_is_another_clerk` again, for a batch that's inserted already signed off. It's checked
  // at the commit, when all that led to the batch is there. `db_rules.always` would cover both,
  // but would stop the upgrade of a database that already has such a batch.
  db_rules.on_insert("new_signer_is_another_clerk", "batch", signer_is_none_of_the_uploaders),
]
