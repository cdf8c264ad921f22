// The routes for people's accounts. The admin comes from the settings, and adds the operators.
import json { Json }
import server/account { Password }
import server/db { Tx }
import server/http { Anyone, NoLimit, Request, Response, SignedIn, Staff }
import server/members { Member }
import server/members_sql
import server/verbs { Verbs }
import ./access { Role }
import ./database { accounts }

pub fn add_routes(edit router: http.Router<Text>) {
  router.with(members.slow, group => {
    group.write("POST /login", log_in)
    group.write("PUT /password", change_password)
    group.write("POST /operators", add_operator)
  })

  router.write("POST /logout", log_out)
  router.read("GET /operators", list_operators)
  router.change("DELETE /operators/:id", remove_operator)
}

// The library slows down anyone who guesses at passwords.
fn log_in(_: Anyone<NoLimit>, request: Request) -> Response {
  members.log_in_by_name(request, accounts)
}

fn log_out(person: SignedIn<Text>, request: Request) -> Response {
  members.log_out(request, person, accounts)
}

data NewPassword is Json { password: Password, new_password: Password }

// This ends all of their sessions, and replies with a new one.
fn change_password(person: SignedIn<Text>, request: Request, sent: NewPassword) -> Response {
  members.new_password(request, person, sent.password, sent.new_password, accounts, (_, member) => {
    member.to_response()
  })
}

fn add_operator(_: Staff<Text>, request: Request) -> Response {
  members.sign_up(request, members.login_in(request, "name"), accounts, (_, added) => {
    added.to_member().to_response(201)
  })
}

fn list_operators(_: Staff<Text>) -> List<Member> {
  members_sql.list().items.filter(member => member.role == Int(Role.operator))
}

// The library refuses to remove an admin this way, so there's always one left.
fn remove_operator(admin: Staff<Text>, edit tx: Tx, id: Text) {
  members.remove_account(edit tx, id, members.as_staff(admin), accounts)
}
