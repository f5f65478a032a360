import server/scenarios
import ./main { with_server }
import ./samples { sections, sentence }
import ./scenes { add_bill, comment_on, follow, log_in, post_version, sign_up }

with scenarios

test "each list comes in pages, in the order that its items were made" {
  with_server(() => {
    (boss, ann, names) = (log_in("boss"), sign_up("ann"), "P F D".words().list())
    bills = names.map(it => add_bill(boss, it))
    versions = names.map(_ => post_version(boss, bills[0], sections("D F P")).text_at("id"))
    comments = names.map(it => comment_on(boss, 1, sentence(it), it))
    passages = names.map(it => follow(ann, 1, sentence(it)).text_at("id"))
    for (path, ids) in [
      ("/bills/{bills[0]}/versions", versions),
      ("/bills", bills),
      ("/versions/1/comments", comments),
      ("/passages", passages),
    ] {
      list = path.cut_last('/').1 else panic("a path has a slash")
      first = ann.get("{path}?limit=2")
      second = ann.get("{path}?limit=2&from={first.text_at("next")}")
      for (page, expected) in [
        (first, ids[..2]),
        (second, ids[2..]),
        (ann.get("{path}?limit=200"), ids[..]),
      ] {
        expect List.filled_by(page.int_at("{list}.size"), at => page.text_at("{list}.{at}.id"))
          == expected
      }

      expect second.json_at("next") == "null"
      for limit in [0, 201] { expect ann.get("{path}?limit={limit}").status() == 400 }
    }
  })
}
