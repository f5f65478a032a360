// Runs the real server on a simulated network, disk and clock. The tests here try all of its routes
// together, and those of one route or rule are beside its module.
import server/access_test { Customer }
import server/request_search
import server/scenarios { anonymous }
import server/two_worlds
import ./readers { feed_of }
import ./samples { raised, rule }
import ./scenes { add_bill, comment_on, follow, log_in, post_version, sign_up }

with scenarios

pub fn with_server(scenario: fn()) {
  scenarios.run(main, settings: ["ADMIN_NAME=boss", "ADMIN_PASSWORD=boss password"], scenario)
}

// Bills belong to no member, so they're posted before any customer is set up.
fn with_bill(scenario: fn()) {
  with_server(() => {
    boss = log_in("boss")
    bill = add_bill(boss, "HB 1")
    _ = post_version(boss, bill, rule)
    with_comment = `{"label":"Amended","text":"RULE","comments":[{"quote":"$750","text":"Up."}]}`
    _ = boss.post("/bills/{bill}/versions", with_comment.replace("RULE", raised))
    _ = comment_on(boss, 2, "$750", "Too much.")
    scenario()
  })
}

// A customer here is one member, who follows a passage that has since changed.
fn set_up_customer(name: Str) -> Customer {
  (boss, owner, spare) = (log_in("boss"), sign_up(name), log_in(name))
  _ = follow(owner, 1, rule)
  _ = feed_of(owner)
  Customer {
    people: [owner],
    staff: [boss],
    staff_only: [
      "/staff/*",
      "POST /bills",
      "POST /bills/:id/versions",
      "POST /versions/:id/comments",
      "DELETE /versions/:id/comments/:comment",
    ],
    leavers: [(spare, spare.new_request("POST", "/logout", ""))],
  }
}

test "each route keeps members apart" {
  set_time_limit(5m)
  access_test.run(with_bill, set_up_customer, [:shared("GET /bills/*"), :shared("GET /versions/*")])
}

// This sends thousands of generated requests, and fails if one breaks a rule in state.stet, causes
// a panic or gets a 500.
test "no sequence of requests breaks a rule" (seed: request_search.Seed) {
  request_search.run(with_bill, seed, set_up_customer)
}

test "nobody else can tell what Ann follows" {
  two_worlds.run(with_bill, worlds => {
    (ann, bo) = (set_up_customer("ann").people[0], set_up_customer("bo").people[0])
    _ = worlds.secretly(owner: ann, outsiders: [bo, anonymous()], () => follow(ann, 2, raised))
  })
}
