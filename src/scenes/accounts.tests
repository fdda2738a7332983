// Sessions, and leaving.
import server/scenarios { day, wait }
import ../main { with_server }
import ./steps { log_in, sign_up }

test "logging out ends one session, and a campus keeps 20" with scenarios {
  with_server(() => {
    (first, second) = (sign_up("east"), log_in("east"))
    expect second.post("/logout", "").status() == 204
    expect second.get("/studies").status() == 401 and first.get("/studies").status() == 200

    others = List.filled_by(20, _ => log_in("east"))
    expect first.get("/studies").status() == 401
    expect others.all(session => session.get("/studies").status() == 200)
  })
}

test "the session that a 21st login ends is the least recently used" with scenarios {
  with_server(() => {
    first = sign_up("east")
    others = List.filled_by(19, _ => log_in("east"))
    wait(1h)
    expect first.get("/studies").status() == 200

    _ = log_in("east")
    expect first.get("/studies").status() == 200 and others[0].get("/studies").status() == 401
  })
}

test "an old session needs the password to delete the account" with scenarios {
  with_server(() => {
    north = sign_up("north")
    wait(day)
    expect north.delete("/me").status() == 403
    expect north.call("DELETE", "/me", `{"password":"north password"}`).status() == 204
  })
}
