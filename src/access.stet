// Who may see and do what. Queries and mutations get their rows from these functions, and don't
// test the user themselves. Only a researcher's call has a `Staff` to pass.
import server/backend { Staff }
import ../share/survey { Survey }
import ./state { State }

// Every survey and its id, with the newest first.
pub fn surveys(db: State, _: Staff) -> List<(Text, Survey)> {
  db.surveys.all().reversed().to_list()
}
