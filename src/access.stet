// Who may see what. Queries and mutations get their rows from these functions. Those that are only
// for volunteers take a `Staff`, which the server supplies for nobody else.
import server/backend { User }
import ./records { Drawing }
import ./state { State }

// Everyone who is signed in may see every drawing. The newest comes first.
pub fn drawings(db: State, _user: User) -> List<(Text, Drawing)> {
  db.drawings.all().reversed().to_list()
}
