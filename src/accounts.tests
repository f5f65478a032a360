import server/scenarios
import ./main { with_server }
import ./scenes { follower_in }

with scenarios

test "logging out ends only that session" {
  with_server(() => {
    (first, second) = (follower_in("F D"), scenes.log_in("ann"))
    expect first.post("/logout", "").status() == 204
    expect first.get("/feed").status() == 401
    expect second.get("/passages").int_at("passages.size") == 1
  })
}
