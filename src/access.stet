// Who may see and do what. Queries and mutations get their rows from these functions, and don't
// test the user themselves. What only a manager may do takes `Staff` in place of `User`.
import calls
import server/backend { User }
import ./state { Season, State }

// Everyone who is signed in shares every season.
pub fn seasons(db: State, _user: User) -> List<(Text, Season)> { db.seasons.all().to_list() }

pub fn season(db: State, id: Str) -> Season {
  db.seasons.get(id) else fail calls.not_found("There's no such season.")
}
