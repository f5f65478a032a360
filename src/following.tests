import server/scenarios
import ./main { with_server }
import ./marked { marked, stretch }
import ./samples { rule }
import ./scenes { add_bill, log_in, post_version, sign_up }

fn fitted(source: Str) -> Text {
  it = marked(source)
  stretch(it.text, fit_to_words(it.words, it.bytes))
}

test "a highlight is moved to whole words" {
  expect fitted("The per[mit fee is du]e now.") == "permit fee is due"
  expect fitted("Fees\n[4. The fee is due.]") == "The fee is due."
  expect fitted("Dig[. (a) The fee is $5,0]00 now.") == "The fee is $5,000"
}

test "a highlight has 4 to 2,000 words" {
  expect fitted(
    each("[SEC. 4. (a)(1)] The fee is due.", "The [fee, is due.]", "A[ ]b")
  ) fails error.Error { code: "too_short", .. }
  expect fitted("[{"fee ".repeat(2_000)}]").size == 7_999
  expect fitted("[{"fee ".repeat(2_001)}]") fails error.Error { code: "too_long", .. }
}

test "a member follows a passage, which nobody else can see or remove" with scenarios {
  with_server(() => {
    (boss, ann) = (log_in("boss"), sign_up("ann"))
    version = post_version(boss, add_bill(boss, "HB 1"), "§ 1. {rule}").int_at("id")
    expect scenes.follow(ann, version + 1, rule).status() == 404
    expect scenes.follow(ann, version, "Each hauler").text_at("error") == "too_short"
    id = scenes.follow(ann, version, "1. {rule}").text_at("id")
    expect ann.get("/passages/{id}").text_at("highlight.text") == rule
    expect ann.get("/passages").text_at("passages.0.places.0.bill_name") == "HB 1"

    expect boss.get("/passages").int_at("passages.size") == 0
    expect boss.get("/passages/{id}").status() == 404
    expect boss.delete("/passages/{id}").status() == 404
    expect ann.delete("/passages/{id}").status() == 204
    expect ann.get("/passages/{id}").status() == 404
  })
}
