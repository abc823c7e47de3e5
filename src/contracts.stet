// The routes for a department's contracts with its suppliers.
import error
import json { Json }
import server/http { Created, Reply, Request, Response, SignedIn }
import server/private_rows { Private }
import server/verbs { Verbs }
import ./access
import ./names { LegibleName }
import ./paging { Page, Wanted }
import ./policy { Days }
import ./state { Contract, database }

pub fn add_routes(edit router: http.Router<Text>) {
  router.write("POST /departments/:department/contracts", create)
  router.read("GET /departments/:department/contracts", list)
  router.read("GET /contracts/:contract", show)
}

data NewContract is Json { supplier: LegibleName, notice_days: Days }
data ContractView is Json { id: Text, department: Text, supplier: Text, notice_days: Int }

fn view_of(viewer: access.Viewer, id: Str, stored: Private<Contract>) -> ContractView {
  Contract { supplier, notice_days } = viewer.open(stored)
  ContractView { id, department: stored.owner, supplier, notice_days }
}

fn create(caller: SignedIn<Text>, request: Request, department: Str, new: NewContract) -> Response {
  database.write(request, caller, (state, tx) => {
    writer = access.writer_for(state, tx, department)
    id = tx.new_id()
    stored = Private(department, Contract { supplier: new.supplier, notice_days: new.notice_days })
    state.contracts.insert(id, stored)
    Created(view_of(writer, id, stored)).respond()
  })
}

fn list(
  caller: SignedIn<Text>,
  request: Request,
  department: Str,
  wanted: Wanted,
) -> Page<ContractView> {
  database.read(request, state => {
    viewer = access.viewer_for(state, caller, department)
    rows = state.contracts.all_with_key(it => it.department, department)
    page = rows.page(wanted.from, wanted.limit, (id, stored) => view_of(viewer, id, stored))
    Page { items: page.items, next: page.next }
  })
}

fn show(caller: SignedIn<Text>, request: Request, contract: Str) -> ContractView {
  database.read(request, state => {
    viewer = access.contract_viewer(state, caller, contract)
    view_of(viewer, contract, error.found(state.contracts.get(contract)))
  })
}
