// Who may see and do what. Queries and mutations ask here, and don't test the caller themselves.
import calls
import ../share/roles
import ../share/roles { Role }

pub type Action = edit_scenes | manage_crew

table role_may(role: Role, action: Action) -> Bool {
  :head or :producer | :edit_scenes => true
  :producer          | :manage_crew => true
  _                  | _            => false
}

table refusal(action: Action) -> Str {
  :edit_scenes => "Only a department head or a producer can add or edit a scene."
  :manage_crew => "Only a producer can change the crew."
}

// `rank` is the caller's, which is `user.role` in a query and `tx.role` in a mutation.
pub fn may(rank: Int, action: Action) -> Bool { role_may(roles.with_rank(rank), action) }

pub fn permit(rank: Int, action: Action) {
  if not may(rank, action) { fail calls.forbidden(refusal(action)) }
}
