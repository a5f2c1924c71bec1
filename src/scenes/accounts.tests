// Changing a password, and deleting an account.
import server/scenarios { as_user, day, wait }
import ../main { with_server }
import ./helpers { sign_up }

with scenarios

test "a new password ends the old sessions" {
  with_server(() => {
    ann = sign_up("ann")
    wrong = ann.put("/me/password", `{"old_password":"a guess","new_password":"something else"}`)
    expect wrong.status() == 403
    changed =
      ann.put("/me/password", `{"old_password":"ann password","new_password":"something else"}`)
    expect ann.get("/children").status() == 401
    expect as_user("ann").with_login(changed).get("/children").status() == 200
  })
}

test "an old session needs the password to delete the account" {
  with_server(() => {
    ann = sign_up("ann")
    wait(day)
    expect ann.delete("/me").status() == 403
    expect ann.call("DELETE", "/me", `{"password":"ann password"}`).status() == 204
  })
}
