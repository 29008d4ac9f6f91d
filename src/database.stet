// The tables. `stet test` checks every statement in the program against them.
import server/db
import server/db_rules
import server/idempotency_sql

pub type Migrations {}

// At startup the server runs any of these that it hasn't run before. To change a table, add a step
// at the end, and never edit one that has run.
pub Migrations is db.Schema {
  steps = [
    // Another app has another id, so neither starts on the other's database.
    db.app_id("a6ef4d91455a8b4d"),
    idempotency_sql.create_table,
    db.step(
      "create_account",
      """
        create table account (
          id bigserial primary key,
          name text not null,
          role text not null,
          token_hash bytea unique);
        insert into account (name, role) values ('admin', 'admin')
        """,
    ),
    db.step(
      "create_catalog",
      """
        create table site (id bigserial primary key, name text not null unique);
        create table job (id bigserial primary key, name text not null unique);
        create table duty (id bigserial primary key, name text not null unique);
        create table training (id bigserial primary key, name text not null unique)
        """,
    ),
    db.step(
      "create_requirement",
      """
        create table requirement (
          id bigserial primary key,
          training_id bigint not null references training,
          job_id bigint references job,
          site_id bigint references site,
          duty_id bigint references duty,
          renewal_months integer check (renewal_months between 1 and 1200))
        """,
    ),
    db.step(
      "create_course",
      """
        create table course (
          id bigserial primary key,
          name text not null unique,
          is_refresher boolean not null);
        create table course_training (
          course_id bigint not null references course on delete cascade,
          training_id bigint not null references training,
          primary key (course_id, training_id))
        """,
    ),
    db.step(
      "create_employee",
      """
        create table employee (
          id bigserial primary key,
          name text not null,
          job_id bigint not null references job,
          site_id bigint not null references site,
          manager_id bigint references account,
          is_active boolean not null);
        create index employee_by_manager on employee (manager_id, id);
        create table employee_duty (
          employee_id bigint not null references employee,
          duty_id bigint not null references duty,
          primary key (employee_id, duty_id))
        """,
    ),
    db.step(
      "create_pass",
      """
        create table pass (
          id bigserial primary key,
          employee_id bigint not null references employee,
          course_id bigint not null references course,
          day date not null,
          recorded_by bigint not null references account,
          unique (employee_id, course_id, day))
        """,
    ),
    db.step(
      "create_class",
      """
        create table class (
          id bigserial primary key,
          course_id bigint not null references course,
          site_id bigint references site,
          day date not null,
          capacity bigint not null check (capacity >= 0),
          unique (day, id))
        """,
    ),
    // A place repeats its class's day, so that a key can refuse two classes on one day.
    db.step(
      "create_place",
      """
        create table place (
          class_id bigint not null,
          day date not null,
          employee_id bigint not null references employee,
          is_confirmed boolean not null,
          primary key (class_id, employee_id),
          foreign key (day, class_id) references class (day, id) on delete cascade,
          constraint one_class_a_day unique (employee_id, day))
        """,
    ),
    db_rules.always(
      "class_within_capacity",
      "class",
      "capacity >= (select count(*) from place where class_id = class.id)",
      message: "The class would have more places than its capacity.",
    ),
    db.step(
      "create_planning_turn",
      """
        create table planning_turn (id integer primary key check (id = 1), count bigint not null);
        insert into planning_turn values (1, 0)
        """,
    ),
    // From here on, `employee` and `employee_duty` have the post that's held before the first move.
    db.step(
      "create_move",
      """
        create table move (
          id bigserial primary key,
          employee_id bigint not null references employee,
          day date not null,
          job_id bigint not null references job,
          site_id bigint not null references site,
          constraint one_move_a_day unique (employee_id, day));
        create table move_duty (
          move_id bigint not null references move on delete cascade,
          duty_id bigint not null references duty,
          primary key (move_id, duty_id))
        """,
    ),
    // When a class is rescheduled, the database gives its places the new day.
    db.step(
      "place_follows_class",
      """
        alter table place
          drop constraint place_day_class_id_fkey,
          add constraint place_day_class_id_fkey foreign key (day, class_id)
            references class (day, id) on update cascade on delete cascade not valid
        """,
    ).ignorable(),
    db.step(
      "validate_place_follows_class",
      "alter table place validate constraint place_day_class_id_fkey",
    ).ignorable(),
  ]
}
