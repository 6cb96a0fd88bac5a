// The tables, and the rules that the database keeps about them.
import server/db
import server/db_rules
import server/idempotency_sql

pub type Migrations {}

// At startup the server runs any of these that it hasn't run before. To change a table, add a step
// at the end, and never edit one that has run.
pub Migrations is db.Schema {
  steps = [
    // Another app has another id, so neither starts on the other's database.
    db.app_id("fe3a439f783a4c73"),
    idempotency_sql.create_table,
    db.step(
      "create_account",
      """
        create table account (
          id bigserial primary key,
          name text not null,
          role text not null check (role in ('center', 'examiner', 'board')),
          token_hash bytea unique);
        insert into account (name, role) values ('admin', 'board')
        """,
    ),
    // Questions are numbered from 1, and options from 0.
    db.step(
      "create_exam",
      """
        create table exam (
          id bigserial primary key,
          title text not null,
          bands int not null,
          issued_at timestamptz);
        create table question (
          exam_id bigint not null references exam,
          number int not null,
          options int not null,
          key int not null check (key >= 0 and key < options),
          second_key int check (second_key >= 0 and second_key < options and second_key <> key),
          is_withdrawn boolean not null check (not is_withdrawn or second_key is null),
          primary key (exam_id, number));
        create table boundary (
          exam_id bigint not null references exam,
          grade text not null,
          min_percent numeric(5, 2) not null,
          primary key (exam_id, grade))
        """,
    ),
    db.step(
      "create_booklet",
      """
        create table booklet (
          exam_id bigint not null references exam,
          code text not null,
          questions jsonb not null,
          primary key (exam_id, code))
        """,
    ),
    // The answers are kept as they were sent, in their booklet's order.
    db.step(
      "create_sheet",
      """
        create table sheet (
          exam_id bigint not null,
          candidate text collate "C" not null,
          center_id bigint not null references account,
          booklet text not null,
          answers text not null,
          grade text not null,
          primary key (exam_id, candidate),
          foreign key (exam_id, booklet) references booklet,
          foreign key (exam_id, grade) references boundary);
        create index sheet_by_center on sheet (center_id, exam_id, candidate)
        """,
    ),
    // `access.lock_exam` refuses these writes first. The rules also cover other programs.
    db_rules.on_update("issue_is_final", "exam", "old.issued_at is null"),
    db_rules.on_insert(
      "no_grade_added_after_issue",
      "sheet",
      "exists (select 1 from exam where exam.id = new.exam_id and exam.issued_at is null)",
    ),
    db_rules.on_update(
      "no_grade_changed_after_issue",
      "sheet",
      "exists (select 1 from exam where exam.id = old.exam_id and exam.issued_at is null)",
    ),
    db_rules.on_delete(
      "no_grade_removed_after_issue",
      "sheet",
      "exists (select 1 from exam where exam.id = old.exam_id and exam.issued_at is null)",
    ),
  ]
}
