// Administrators define the courses that satisfy requirements. A course can't be changed, since
// that would rewrite what its past passes meant.
import json { Json }
import sql { Row }
import server/db { Page, Tx }
import server/http { Created }
import server/row
import server/verbs { Verbs }
import ./access { Admin, User }
import ./api { Added, Name, Only, Paging }

pub fn add_routes(edit router: access.Router) {
  router.read("GET /courses", list_courses)
  router.change("POST /courses", add_course)
  router.change("DELETE /courses/:id", remove_course)
}

pub data Course { id: Int, name: Text, is_refresher: Bool, training_ids: List<Int> }
pub Course is Json, Row

pub fn rows() -> sql.Rows<Course> {
  """
    select id, name, is_refresher, array(
      select training_id from {access.course_trainings()} where course_id = course.id order by 1
    ) as training_ids
    from {access.courses()}
    """
}

fn list_courses(_: User, paging: Paging, _: Only<Paging>) -> Page<Course> {
  db.page<Course>(rows(), "id", paging.page())
}

type TrainingIds = List<Int> where not it.is_empty(), "can't be empty"

data NewCourse is Json { name: Name, is_refresher: Bool, training_ids: TrainingIds }
data CourseTraining is Row { course_id: Int, training_id: Int }

fn add_course(admin: Admin, edit tx: Tx, new: NewCourse) -> Created<Added> {
  course_id = row.required(tx.execute_one<Int>("""
    insert into {access.courses_to_edit(admin)} (name, is_refresher)
    values ({new.name}, {new.is_refresher}) returning id
    """))

  links = Set.of(new.training_ids).map(training_id => CourseTraining { course_id, training_id })
  _ = tx.insert_all(access.course_trainings_to_edit(admin), links)
  api.created(course_id)
}

// A foreign key refuses this if the course is in use.
fn remove_course(admin: Admin, edit tx: Tx, id: Int) {
  tx.must_change("delete from {access.courses_to_edit(admin)} where id = {id}")
}
