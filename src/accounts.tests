import server/scenarios { anonymous, as_user, day, kill, start, wait }
import ./main { with_server }
import ./scenes { follower_in, sign_up }

with scenarios

test "logging out ends only that session" {
  with_server(() => {
    (first, second) = (follower_in("F D"), scenes.log_in("ann"))
    expect first.post("/logout", "").status() == 204
    expect first.get("/feed").status() == 401
    expect second.get("/passages").int_at("passages.size") == 1
  })
}

test "only an admin appoints and dismisses staff" {
  with_server(() => {
    joined = anonymous().post("/join", "name=sam&password=sam+password", :form)
    (boss, sam) = (scenes.log_in("boss"), as_user("sam").with_login(joined))
    path = "/staff/{joined.text_at("id")}"
    expect sam.put(path, "").status() == 403
    expect boss.put("/staff/unknown", "").status() == 404
    expect boss.put(path, "").status() == 204
    expect sam.post("/bills", `{"name":"HB 1"}`).status() == 201

    other = anonymous().post("/join", "name=ann&password=ann+password", :form).text_at("id")
    expect sam.put("/staff/{other}", "").status() == 403
    expect boss.delete(path).status() == 204
    expect sam.post("/bills", `{"name":"HB 2"}`).status() == 403
  })
}

test "once the only admin has left, another is added by a restart" {
  with_server(() => {
    expect scenes.log_in("boss").delete("/me").status() == 204
    kill()
    start(["ADMIN_NAME=chief", "ADMIN_PASSWORD=chief password"])
    sam = anonymous().post("/join", "name=sam&password=sam+password", :form).text_at("id")
    expect scenes.log_in("chief").put("/staff/{sam}", "").status() == 204
  })
}

test "an old session needs the password to delete the account" {
  with_server(() => {
    ann = sign_up("ann")
    wait(day)
    expect ann.delete("/me").status() == 403
    expect ann.call("DELETE", "/me", `{"password":"ann password"}`).status() == 204
  })
}
