// The routes that give each machine its key, and take it away.
import json { Json }
import server/account { Password }
import server/api_keys_sql
import server/auth
import server/db { Tx }
import server/http { Request, Response }
import server/idempotency_sql
import server/members
import server/verbs { Verbs }
import ./access { AdminSession }
import ./database { accounts }

pub fn add_routes(edit router: http.Router<Text>) {
  router.with(members.slow, group => group.write("POST /machines/:id/key", replace_key))
  router.change("DELETE /machines/:id/key", revoke_key)
}

data KeyRequest is Json { password: Password }

// A key outlasts the admin's session, so a stolen session mustn't be enough to make one.
fn replace_key(admin: AdminSession, request: Request, id: Int, sent: KeyRequest) -> Response {
  members.confirm_password(request, admin.caller, sent.password, accounts)
  idempotency_sql.write(request, admin.caller, tx => {
    revoke_key(admin, edit tx, id)

    token = auth.new_prefixed_token("key_")
    options = api_keys_sql.Options { sessions: accounts.sessions() }
    rights = api_keys_sql.device_key_rights("{id}")
    _ = api_keys_sql.add(edit tx, admin.caller, "machine {id}", token, options, rights)
    http.json_with_token(201, "key", token)
  })
}

// The lock makes two replacements take turns, so that only one key is left.
fn revoke_key(admin: AdminSession, edit tx: Tx, id: Int) {
  access.lock_machine(edit tx, admin, id)
  api_keys_sql.revoke_device_keys(edit tx, "{id}")
}
