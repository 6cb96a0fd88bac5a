// The tables, and the rules that the database keeps about them.
import server/db
import server/db_rules
import server/idempotency_sql

// Steps that have run use these, so never edit them.
const joins_open_exam: Literal =
  "exists (select 1 from exam where exam.id = new.exam_id and exam.issued_at is null)"

const was_in_open_exam: Literal =
  "exists (select 1 from exam where exam.id = old.exam_id and exam.issued_at is null)"

pub type Migrations {}

// At startup the server runs any of these that it hasn't run before. To change a table, add a step
// at the end, and never edit one that has run.
pub Migrations is db.Schema {
  steps = [
    // Another app has another id, so neither starts on the other's database.
    db.app_id("fe3a439f783a4c73"),
    idempotency_sql.create_table,
    db.step(
      "create_account",
      """
        create table account (
          id bigserial primary key,
          name text not null,
          role text not null check (role in ('center', 'examiner', 'board')),
          token_hash bytea unique);
        insert into account (name, role) values ('admin', 'board')
        """,
    ),
    // Questions are numbered from 1, and options from 0.
    db.step(
      "create_exam",
      """
        create table exam (
          id bigserial primary key,
          title text not null,
          bands int not null,
          issued_at timestamptz);
        create table question (
          exam_id bigint not null references exam,
          number int not null,
          options int not null,
          key int not null check (key >= 0 and key < options),
          second_key int check (second_key >= 0 and second_key < options and second_key <> key),
          is_withdrawn boolean not null check (not is_withdrawn or second_key is null),
          primary key (exam_id, number));
        create table boundary (
          exam_id bigint not null references exam,
          grade text not null,
          min_percent numeric(5, 2) not null,
          primary key (exam_id, grade))
        """,
    ),
    db.step(
      "create_booklet",
      """
        create table booklet (
          exam_id bigint not null references exam,
          code text not null,
          questions jsonb not null,
          primary key (exam_id, code))
        """,
    ),
    // The answers are kept as they were sent, in their booklet's order.
    db.step(
      "create_sheet",
      """
        create table sheet (
          exam_id bigint not null,
          candidate text collate "C" not null,
          center_id bigint not null references account,
          booklet text not null,
          answers text not null,
          grade text not null,
          primary key (exam_id, candidate),
          foreign key (exam_id, booklet) references booklet,
          foreign key (exam_id, grade) references boundary);
        create index sheet_by_center on sheet (center_id, exam_id, candidate)
        """,
    ),
    // `access.lock_exam` refuses these writes first. The rules also cover other programs.
    db_rules.on_update("issue_is_final", "exam", "old.issued_at is null"),
    db_rules.on_insert(
      "no_grade_added_after_issue",
      "sheet",
      "exists (select 1 from exam where exam.id = new.exam_id and exam.issued_at is null)",
    ),
    db_rules.on_update(
      "no_grade_changed_after_issue",
      "sheet",
      "exists (select 1 from exam where exam.id = old.exam_id and exam.issued_at is null)",
    ),
    db_rules.on_delete(
      "no_grade_removed_after_issue",
      "sheet",
      "exists (select 1 from exam where exam.id = old.exam_id and exam.issued_at is null)",
    ),
    // Otherwise one statement could delete the exam's row, and add it again as an open one.
    db_rules.on_delete("no_exam_removed_after_issue", "exam", "old.issued_at is null"),
    // So a grade can't be moved into an issued exam, or to another candidate or center.
    db_rules.on_update(
      "sheet_never_moves",
      "sheet",
      "(new.exam_id, new.candidate, new.center_id) = (old.exam_id, old.candidate, old.center_id)",
    ),
    // Grades follow from these rows. Only a ruling is ever edited, and nothing after the issue.
    db_rules.on_update(
      "only_a_ruling_is_edited",
      "question",
      """
        (new.exam_id, new.number, new.options, new.key)
          = (old.exam_id, old.number, old.options, old.key)
        """,
    ),
    db_rules.on_insert("no_question_added_after_issue", "question", joins_open_exam),
    db_rules.on_update("no_ruling_after_issue", "question", was_in_open_exam),
    db_rules.on_delete("no_question_removed_after_issue", "question", was_in_open_exam),
    db_rules.on_insert("no_boundary_added_after_issue", "boundary", joins_open_exam),
    db_rules.on_update("boundary_is_never_edited", "boundary", "false"),
    db_rules.on_delete("no_boundary_removed_after_issue", "boundary", was_in_open_exam),
    db_rules.on_insert("no_booklet_added_after_issue", "booklet", joins_open_exam),
    db_rules.on_update("booklet_is_never_edited", "booklet", "false"),
    db_rules.on_delete("no_booklet_removed_after_issue", "booklet", was_in_open_exam),
    // An account has one token, and the admin's is a setting.
    db.step("end_stored_admin_token", "update account set token_hash = null where id = 1"),
    db_rules.always("admin_has_no_stored_token", "account", "id <> 1 or token_hash is null"),
    // `key` stays as it was set, and is in force unless there's a corrected one. question_check1
    // kept a second answer apart from `key`. An older build would mark by `key`, so it mustn't
    // start.
    db.step(
      "add_corrected_key",
      """
        alter table question
          add column corrected_key int,
          add constraint corrected_key_is_another_option
            check (corrected_key >= 0 and corrected_key < options and corrected_key <> key),
          drop constraint question_check1,
          add constraint question_check1 check (
            second_key >= 0 and second_key < options and second_key <> coalesce(corrected_key, key))
        """,
    ).block_rollback(),
    // `access.sheets_on` says why it adds 0.
    db.step(
      "index_sheet_by_booklet",
      """
        create index concurrently if not exists sheet_by_booklet
        on sheet ((exam_id + 0), booklet, candidate)
        """,
    ),
    // `questions` stays as it was entered, and is in force unless there's a corrected layout. An
    // older build would mark by `questions`, so it mustn't start.
    db.step("add_corrected_layout", "alter table booklet add column corrected_questions jsonb")
      .block_rollback(),
    db_rules.on_update(
      "only_a_correction_is_edited",
      "booklet",
      "(new.exam_id, new.code, new.questions) = (old.exam_id, old.code, old.questions)",
    ),
    db_rules.on_update("no_correction_after_issue", "booklet", was_in_open_exam),
    db_rules.drop("booklet_is_never_edited"),
    // Nothing reads these. src/sheet_rows.stet says how they keep a grade secret.
    db.step(
      "add_sheet_padding",
      "alter table sheet add column padding text, add column replaced_at timestamptz",
    ),
    // These two steps do the job of a foreign key from a sheet's grade to its boundary. That would
    // search the boundaries for each sheet, and find some grades sooner than others, as would a
    // step from db_rules. Like a foreign key, they run as the tables' owner, and ignore temporary
    // tables.
    db.step(
      "keep_boundaries_in_use",
      """
        select set_config('search_path', quote_ident(current_schema()) || ', pg_temp', true);
        create function check_removed_boundary() returns trigger
        language plpgsql security definer set search_path from current as $$
        begin
          if not exists (select from boundary where exam_id = old.exam_id and grade = old.grade)
            and exists (select from sheet where exam_id = old.exam_id and grade = old.grade)
          then
            raise foreign_key_violation using message = 'a sheet has that grade';
          end if;
          return null;
        end $$;
        create trigger boundary_is_unused after delete on boundary
          for each row execute function check_removed_boundary()
        """,
    ),
    db.step(
      "check_grades_in_even_time",
      """
        select set_config('search_path', quote_ident(current_schema()) || ', pg_temp', true);
        create function check_written_grades() returns trigger
        language plpgsql security definer set search_path from current as $$
        begin
          if exists (
            select from written where (exam_id, grade) not in (
              select exam_id, grade from boundary
              where exam_id = any(array(select distinct exam_id from written)) for key share))
          then
            raise foreign_key_violation using message = 'that grade has no boundary';
          end if;
          return null;
        end $$;
        create trigger added_grade_has_boundary after insert on sheet
          referencing new table as written execute function check_written_grades();
        create trigger changed_grade_has_boundary after update on sheet
          referencing new table as written execute function check_written_grades();
        alter table sheet drop constraint sheet_exam_id_grade_fkey
        """,
    ),
    // Postgres takes a column with a whole unique index for a key, and a change to a key waits for
    // every transaction that has added a row which refers to it. An upload does that to its
    // center's account, so overlapping ones could keep a token from being replaced.
    db.step(
      "token_hash_is_not_a_key",
      """
        alter table account drop constraint account_token_hash_key;
        create unique index account_token_hash_key on account (token_hash)
          where token_hash is not null
        """,
    ),
    // Above read committed, boundary_is_unused can't see a sheet that's newer than the remover's
    // snapshot. Having an upload leave a mark on the boundaries that it uses would make its time
    // depend on its grades, so every removal at those levels is refused instead.
    db.step(
      "remove_boundaries_at_read_committed",
      """
        create function refuse_removed_boundary() returns trigger language plpgsql as $$
        begin
          raise foreign_key_violation using message = 'remove a boundary at read committed';
        end $$;
        create trigger boundary_needs_read_committed after delete on boundary for each row
          when (current_setting('transaction_isolation') in ('repeatable read', 'serializable'))
          execute function refuse_removed_boundary()
        """,
    ).ignorable(),
  ]
}
