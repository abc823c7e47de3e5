// The routes for departments, which the oversight office sets up.
import json { Json }
import server/http { Created, Reply, Request, Response, Staff }
import server/verbs { Verbs }
import ./state { database, Department, Name }

pub fn add_routes(edit router: http.Router<Text>) { router.write("POST /departments", create) }

data NewDepartment is Json { name: Name }
data DepartmentView is Json { id: Text, name: Text }

fn create(office: Staff<Text>, request: Request, new: NewDepartment) -> Response {
  database.write(request, office, (state, tx) => {
    id = tx.new_id()
    state.departments.insert(id, Department { name: new.name })
    Created(DepartmentView { id, name: new.name }).respond()
  })
}
