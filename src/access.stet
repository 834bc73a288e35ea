// Who is calling. People log in and send their session's token, and nodes send a key. A route
// refuses a node's key unless its options say otherwise.
import server/api_keys_sql
import server/auth
import server/http
import server/members_sql
import ./database { accounts }

// Auditors have role 0.
pub const admin_role = 1

pub const people_and_nodes = http.Options { caller_kinds: ["_", "device"] }
pub const nodes_only = http.Options { caller_kinds: ["device"] }

pub fn sign_in(request: http.SignInRequest) -> auth.SignIn<Text> {
  as_node = api_keys_sql.by_api_key(request.bearer(), members_sql.account_of)
  if as_node is :unknown { members_sql.identify_caller(request, accounts) } else { as_node }
}
