// Who may do what. A department's members read and write its records, and the office reads those of
// every department and decides their withdrawals. Anyone else gets 404, as if the records didn't
// exist.
import error
import server/http { SignedIn }
import server/private_rows { Private, Reader }
import server/saved_state { Tx }
import ./state { office_role, State }

// The right to look inside one department's rows.
pub check Viewer { reader: Reader }

pub fn may_read(state: State, caller: SignedIn<Text>, department: Str) -> Bool {
  claim result == (caller.role >= office_role or state.seats.has((department, caller.id)))

  caller.role >= office_role or state.has_seat(department, caller.id)
}

pub fn viewer_for(state: State, caller: SignedIn<Text>, department: Str) -> Viewer {
  claim succeeds == (state.departments.has(department) and may_read(state, caller, department))
  claim if succeeds { result.reader.owner == department }

  if not (state.departments.has(department) and may_read(state, caller, department)) {
    fail error.not_found()
  }

  Viewer { reader: private_rows.read_as(department) }
}

// The same for a change other than a decision, which only a member may make.
pub fn writer_for(state: State, tx: Tx, department: Str) -> Viewer {
  claim succeeds == (tx.role < office_role and state.seats.has((department, tx.user_id)))
  claim if succeeds { result.reader.owner == department }

  if tx.role >= office_role {
    fail error.forbidden("Only a department writes its own records.")
  }

  if not state.has_seat(department, tx.user_id) { fail error.not_found() }
  Viewer { reader: private_rows.read_as(department) }
}

pub fn contract_viewer(state: State, caller: SignedIn<Text>, contract: Str) -> Viewer {
  viewer_for(state, caller, error.found(state.contracts.get(contract)).owner)
}

pub fn contract_writer(state: State, tx: Tx, contract: Str) -> Viewer {
  writer_for(state, tx, error.found(state.contracts.get(contract)).owner)
}

pub fn Viewer.department(self) -> Str { @reader.owner }

pub fn Viewer.open<T: Copy + Owned>(self, stored: Private<T>) -> T {
  stored.read(@reader) else panic("the row belongs to another department")
}

// Returns the refusal, if there is one.
fn refusal_of(ask: fn() -> Viewer fails error.Error) -> error.Error? {
  _ = ask() catch refusal { return refusal }
  none
}

// Whether a department exists, and whatever it has stored, someone outside it gets the very same
// 404 from each of the four ways in. Nothing calls these two, but `stet prove` proves them.
pub fn outsider_can_read_nothing(
  state: State,
  caller: SignedIn<Text>,
  department: Str,
  contract: Str,
) -> ProofOnly<Bool> fails nothing {
  claim result

  if caller.role >= office_role or state.seats.has((department, caller.id)) {
    return proof_only(true)
  }

  if state.contracts.get(contract) is some(row) and row.owner != department {
    return proof_only(true)
  }

  by_department = refusal_of(() => viewer_for(state, caller, department))
  by_contract = refusal_of(() => contract_viewer(state, caller, contract))
  proof_only(
    identical(by_department, some(error.not_found())) and identical(by_contract, by_department)
  )
}

pub fn outsider_can_write_nothing(
  state: State,
  tx: Tx,
  department: Str,
  contract: Str,
) -> ProofOnly<Bool> fails nothing {
  claim result

  if tx.role >= office_role or state.seats.has((department, tx.user_id)) { return proof_only(true) }
  if state.contracts.get(contract) is some(row) and row.owner != department {
    return proof_only(true)
  }

  by_department = refusal_of(() => writer_for(state, tx, department))
  by_contract = refusal_of(() => contract_writer(state, tx, contract))
  proof_only(
    identical(by_department, some(error.not_found())) and identical(by_contract, by_department)
  )
}
