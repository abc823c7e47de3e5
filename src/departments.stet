// The routes for departments and their members, which the oversight office sets up.
import error
import json { Json }
import server/http { Created, Reply, Request, Response, SignedIn, Staff }
import server/verbs { Verbs }
import ./access
import ./names { LegibleName }
import ./paging { Page, Wanted }
import ./state { database, Department, office_role, Seat }

pub fn add_routes(edit router: http.Router<Text>) {
  router.write("POST /departments", create)
  router.read("GET /departments", list)
  router.read("GET /departments/:department/members", list_members)
  router.write("PUT /departments/:department/members/:member", add_member)
  router.write("DELETE /departments/:department/members/:member", remove_member)
}

data NewDepartment is Json { name: LegibleName }
data DepartmentView is Json { id: Text, name: Text }
data MemberView is Json { id: Text, name: Text }

fn create(office: Staff<Text>, request: Request, new: NewDepartment) -> Response {
  database.write(request, office, (state, tx) => {
    id = tx.new_id()
    state.departments.insert(id, Department { name: new.name })
    Created(DepartmentView { id, name: new.name }).respond()
  })
}

fn list(caller: SignedIn<Text>, request: Request, wanted: Wanted) -> Page<DepartmentView> {
  database.read(request, state => {
    page = state.departments.all().page(wanted.from, wanted.limit, (id, department) => {
      if access.may_read(state, caller, id) {
        some(DepartmentView { id, name: department.name })
      } else {
        none
      }
    })

    Page { items: page.items, next: page.next }
  })
}

fn list_members(
  _: Staff<Text>,
  request: Request,
  department: Str,
  wanted: Wanted,
) -> Page<MemberView> {
  database.read(request, state => {
    _ = error.found(state.departments.get(department))
    seats = state.seats.all().under(department)
    page =
      seats.page(wanted.from, wanted.limit, ((_, id), seat) => MemberView { id, name: seat.name })
    Page { items: page.items, next: page.next }
  })
}

fn add_member(office: Staff<Text>, request: Request, department: Str, member: Str) -> Response {
  database.write(request, office, (state, tx) => {
    _ = error.found(state.departments.get(department))
    account = error.found(tx.members.get(member))
    if account.role >= office_role {
      fail error.conflict("The office can't be a member of a department.", code: "is_office")
    }

    state.seats.put((department, member), Seat { name: account.name })
    http.empty(204)
  })
}

fn remove_member(office: Staff<Text>, request: Request, department: Str, member: Str) -> Response {
  database.write(request, office, (state, tx) => {
    if not state.has_seat(department, member) { fail error.not_found() }
    state.seats.remove((department, member))
    tx.withhold_stored_responses(member)  // Otherwise a repeated write would still show its reply.
    http.empty(204)
  })
}
