// Checks the real server's feeds against a plain model, which shares no code with it.
import server/scenarios { TestClient, start, wait }
import ./main { with_server }
import ./readers { feed_of, news_for }
import ./samples { raised, rule }
import ./scenes { add_bill, follow, log_in, post_version, sign_up }

with scenarios

type Reader = ann | bo
type Chamber = house | senate | council
type Wording = original | amended | absent

type Action =
  | post(Chamber, Wording)
  | follow(Reader, u8)
  | unfollow(Reader)
  | set_quiet(u8, Bool)
  | crash
  | pause

type Actions = List<Action> where it.size <= 16

// What NOTES.md says a follower hears of these versions, as in "3 altered".
fn Followed.expected(self, posted: [(Chamber, Wording)]) -> List<Text> {
  (home, highlighted) = posted[@version - 1]
  var news = List<Text>(), last_seen = Map.of_pairs([(home, (highlighted, false))])
  for at, (bill, wording) in posted {
    is_replaced = posted[..@latest][min(at + 1, @latest)..].any(it => it.0 == bill)
    if (bill == home and at < @version) or (bill != home and is_replaced) { continue }
    status = match (last_seen.get(bill), wording) {
      (none | some((_, true)), :absent) => continue
      (none, _) => "copied"
      (_, :absent) => "dropped"
      (some((was, _)), _) => if was == wording { "kept" } else { "altered" }
    }

    is_back = last_seen.get(bill) is some((_, true))
    if not @is_quiet or status != "kept" or is_back { news.push("{at + 1} {status}") }
    was = last_seen.get(bill)?.0 else wording
    last_seen[bill] = if wording is :absent { (was, true) } else { (wording, false) }
  }

  news
}

// `version` was highlighted when `latest` was the last to have been posted.
data Followed { id: Text, reader: Reader, version: Int, latest: Int, is_quiet: Bool = false }

fn expect_feed(member: TestClient, own: [Followed], posted: [(Chamber, Wording)]) {
  news = own.map(it => (it.id, it.expected(posted)))
  expect news_for(member) == Map.of_pairs(news.filter(it => not it.1.is_empty()))
}

test "feeds agree with a plain model of posts, follows, quiet passages and crashes" (
  actions: Actions,
) {
  set_time_limit(5m)
  with_server(() => {
    (boss, readers) = (log_in("boss"), [sign_up("ann"), sign_up("bo")])
    (bills, texts) = (Chamber.all.map(it => add_bill(boss, it.name)), [rule, raised, "Cows moo."])
    var posted = List<(Chamber, Wording)>(), model = List<Followed>()
    opening: List<Action> = [:post(:house, :original), :follow(:ann, 0)]
    for action in opening + actions {
      match action {
        :post(bill, wording) => {
          expect post_version(boss, bills[Int(bill)], texts[Int(wording)]).status() == 201
          posted.push((bill, wording))
        }
        :follow(reader, choice) => {
          version = Int(choice) % posted.size + 1
          if posted[version - 1].1 is :absent { continue }
          reply = follow(readers[Int(reader)], version, texts[Int(posted[version - 1].1)])
          model.push(Followed { id: reply.text_at("id"), reader, version, latest: posted.size })
        }
        :unfollow(reader) => if model.find_where(it => it.reader == reader) is some(at) {
          expect readers[Int(reader)].delete("/passages/{model[at].id}").status() == 204
          model.remove(at)
        }
        :set_quiet(choice, is_quiet) => if not model.is_empty() {
          edit chosen = model[Int(choice) % model.size]
          (method, path) = (if is_quiet { "PUT" } else { "DELETE" }, "/passages/{chosen.id}/quiet")
          expect readers[Int(chosen.reader)].call(method, path, "").status() == 204
          chosen.is_quiet = is_quiet
        }
        :crash => {
          scenarios.power_loss()
          start([])
        }
        :pause => wait(1m)
      }
    }

    for reader in Reader.all {
      (member, own) = (readers[Int(reader)], model.filter(it => it.reader == reader))
      expect_feed(member, own, posted)
      shown = feed_of(member)
      for limit in [1, 2] { expect feed_of(member, limit) == shown }

      // Nothing is lost, and what was shown is as it was.
      for it in own {
        expect member.delete("/passages/{it.id}/quiet").status() == 204
      }

      expect_feed(member, own.map(it => Followed { ..it, is_quiet: false }), posted)
      expect feed_of(member).filter(it => shown.has(it)) == shown
    }
  })
}
