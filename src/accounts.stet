// Signing up, logging in and leaving, and who is an editor.
import error
import json { Json }
import server/account
import server/http { Anyone, NoLimit, Request, Response, SignedIn, Staff }
import server/members
import server/verbs { Verbs }
import ./refusals
import ./state { State, chief_role, database, editor_role }

pub fn add_routes(edit router: http.Router<Text>) {
  router.write("POST /logout", log_out)
  router.write("PUT /editors/:name", appoint)
  router.write("DELETE /editors/:name", dismiss)

  // These hash a password, so they get a longer time limit.
  router.with(members.slow, group => {
    group.write("POST /join", join)
    group.write("POST /login", log_in)
    group.write("PUT /me/password", change_password)
    group.write("DELETE /me", leave)
  })

  members.on_removed(edit router, database, State.remove_member)
}

// server/members limits these two itself. Give any other route that lets anyone write a rate limit
// (`stet doc http.Limit`).
fn join(_: Anyone<NoLimit>, request: Request) -> Response {
  members.sign_up_by_name(request, database)
}

fn log_in(_: Anyone<NoLimit>, request: Request) -> Response {
  members.log_in_by_name(request, database)
}

fn log_out(caller: SignedIn<Text>, request: Request) -> Response {
  members.log_out(request, caller, database)
}

data PasswordForm is Json { old_password: account.Password, new_password: account.Password }

// Every session ends, and the reply has the token of a new one.
fn change_password(caller: SignedIn<Text>, request: Request, form: PasswordForm) -> Response {
  members.new_password(
    request,
    caller,
    form.old_password,
    form.new_password,
    database,
    (_, member) => member.to_response(),
  )
}

// Ten minutes after logging in, a member has to send their password to do this.
fn leave(caller: SignedIn<Text>, request: Request) -> Response {
  password = account.password_if_sent(request)
  members.delete_account(request, caller, password, database, password_grace: 600s)
}

// Adds the chief whom the settings name, unless that name has been used. They outrank everyone so
// far, since `members.as_staff` only lets a chief change a role that's lower than their own.
pub fn add_chief() {
  var role = chief_role
  for member in database.members().list().items { role = max(role, member.role + 1) }
  members.add_admin_from_env("ADMIN_NAME", "ADMIN_PASSWORD", database, role)
}

fn appoint(caller: Staff<Text>, request: Request, name: Str) -> Response {
  give_role(caller, request, name, editor_role)
}

fn dismiss(caller: Staff<Text>, request: Request, name: Str) -> Response {
  give_role(caller, request, name, 0)
}

fn give_role(caller: Staff<Text>, request: Request, name: Str, role: Int) -> Response {
  database.write(request, caller, (_, tx) => {
    if tx.role < chief_role { fail refusals.not_a_chief() }

    // No address is ever confirmed here, so it's for the chief to make sure who holds the account.
    id = error.found(tx.members.any_by_name(name)).id
    members.set_role(edit tx, id, role, members.as_staff(caller), database)
    http.empty(204)
  })
}
