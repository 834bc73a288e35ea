// The routes for people's accounts. The admin comes from the settings, and adds the auditors.
import json { Json }
import server/account
import server/db { Tx }
import server/http { Anyone, Created, NoLimit, Request, Response, SignedIn, Staff }
import server/members { Member }
import server/members_sql
import server/verbs { Verbs }
import ./access
import ./database { accounts }

pub fn add_routes(edit router: http.Router<Text>) {
  router.with(members.slow, group => {
    group.write("POST /login", log_in)
    group.write("POST /password", change_password)
    group.change_after("POST /auditors", hash_first_password, add_auditor)
  })

  router.write("POST /logout", log_out)
  router.read("GET /auditors", list_auditors)
  router.change("DELETE /auditors/:id", remove_auditor)
}

// The library slows down someone who guesses passwords.
fn log_in(_: Anyone<NoLimit>, request: Request) -> Response {
  members.log_in_by_name(request, accounts)
}

fn log_out(caller: SignedIn<Text>, request: Request) -> Response {
  members.log_out(request, caller, accounts)
}

data PasswordChange is Json { password: account.Password, new_password: account.Password }

fn change_password(caller: SignedIn<Text>, request: Request, form: PasswordChange) -> Response {
  members.new_password(request, caller, form.password, form.new_password, accounts, (_, member) => {
    member.to_response()
  })
}

data NewAuditor is Json { name: Text, password: Text }
data Credentials { name: Text, password_hash: members.PasswordHash }
data Auditor is Json { id: Text, name: Text }

// Hashing is slow, so it's done before the transaction begins.
fn hash_first_password(_: Staff<Text>, take _key: http.CallKey, new: NewAuditor) -> Credentials {
  Credentials { name: new.name, password_hash: members.hash_password(new.password, accounts) }
}

fn add_auditor(_: Staff<Text>, edit tx: Tx, new: Credentials) -> Created<Auditor> {
  member = members.add_account(edit tx, new.name, new.password_hash, accounts)
  Created(Auditor { id: member.id, name: member.name })
}

data Auditors is Json { items: List<Auditor> }

fn list_auditors(_: Staff<Text>) -> Auditors {
  auditors = members_sql.list().items.filter(member => member.role < access.admin_role)
  Auditors { items: auditors.map(member => Auditor { id: member.id, name: member.name }) }
}

fn remove_auditor(admin: Staff<Text>, edit tx: Tx, id: Str) {
  members.remove_account(edit tx, id, members.as_staff(admin), accounts)
}
