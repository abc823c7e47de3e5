// Who may do what. A department's members read and write its records, and the office reads those of
// every department.
import server/http { SignedIn }
import ./state { office_role, State }

pub fn may_read(state: State, caller: SignedIn<Text>, department: Str) -> Bool {
  claim result == (caller.role >= office_role or state.seats.has((department, caller.id)))

  caller.role >= office_role or state.has_seat(department, caller.id)
}
