import server/scenarios { TestClient }
import ./main { with_server }
import ./readers { feed_of }
import ./scenes { add_bill, comment_on, follow, log_in, post_version, sign_up }

with scenarios

test "staff comment on a version as they post it, or later" {
  with_server(() => {
    (boss, ann) = (log_in("boss"), sign_up("ann"))
    path = "/bills/{add_bill(boss, "HB 1")}/versions"
    version = `{"label":"Filed","text":"The fee is $5.","comments":[{"quote":"$5","text":"Low."}]}`
    expect boss.post(path, version.replace(`"$5"`, `"$6"`)).status() == 422
    expect boss.post(path, version).int_at("id") == 1

    comment = `{"start":4,"end":7,"text":"A tax, really."}`
    expect ann.post("/versions/1/comments", comment).status() == 403
    expect boss.post("/versions/2/comments", comment).status() == 404
    id = boss.post("/versions/1/comments", comment).text_at("id")
    expect ann.get("/versions/1/comments").int_at("comments.size") == 2

    expect ann.delete("/versions/1/comments/{id}").status() == 403
    expect boss.delete("/versions/1/comments/{id}").status() == 204
    expect boss.delete("/versions/1/comments/{id}").status() == 404
    left = ann.get("/versions/1/comments")
    expect left.int_at("comments.size") == 1 and left.int_at("comments.0.start") == 11
  })
}

fn comments_in(member: TestClient, update: Int) -> Text {
  feed_of(member)[update].comments.map(it => it.text).join(", ")
}

test "an update shows the comments that overlap it, and no others" {
  with_server(() => {
    (boss, ann) = (log_in("boss"), sign_up("ann"))
    (bill, quote) = (add_bill(boss, "HB 1"), "sell water to farms.")
    _ = post_version(boss, bill, "Bees buzz. A firm may {quote} Cows moo.")
    _ = follow(ann, 1, quote)
    _ = post_version(boss, bill, "Bees buzz. A firm may not {quote} Cows moo.")
    expect comments_in(ann, 0) == ""

    _ = comment_on(boss, 1, "water", "on the old version")
    _ = comment_on(boss, 2, "Bees buzz.", "elsewhere")
    _ = comment_on(boss, 2, " Cows", "touching")
    _ = comment_on(boss, 2, ". Cows", "across the end")
    _ = comment_on(boss, 2, "not", "on the change")
    inside = comment_on(boss, 2, "water", "inside")
    expect comments_in(ann, 0) == "on the change, inside, across the end"

    _ = boss.delete("/versions/2/comments/{inside}")
    _ = post_version(boss, bill, "Bees buzz.")
    expect comments_in(ann, 0) == "on the change, across the end"
    expect comments_in(ann, 1) == "across the end"
  })
}
