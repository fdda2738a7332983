// Sessions, and leaving.
import server/scenarios { day, wait }
import ../main { with_server }
import ./steps { sign_up }

test "an old session needs the password to delete the account" with scenarios {
  with_server(() => {
    north = sign_up("north")
    wait(day)
    expect north.delete("/me").status() == 403
    expect north.call("DELETE", "/me", `{"password":"north password"}`).status() == 204
  })
}
