// These tests break each rule in `State.rules` on purpose, which the routes never do.

fn a_version() -> Version {
  Version {
    bill: "a",
    label: "Filed",
    commentary: "",
    has_line_numbers: false,
    posted_at: Moment.epoch(),
  }
}

fn a_passage() -> Passage {
  Passage("a", passage.Sighting { version: 1, bytes: Span { start: 0, end: 14 } }, 1)
}

fn add_passage(edit state: State, member: Str, number: Int) {
  state.passages.put((member, "{number}"), Private(member, a_passage()))
  state.feeds.put(member, 0)
}

fn an_update(version: VersionId) -> Update {
  Update {
    passage: "0",
    version,
    finding: Finding { earlier: a_passage().highlight, outcome: :dropped },
  }
}

// Returns whether the rules let `user_id` make this edit to a State that has one version, and
// one passage of Ann's.
fn is_allowed(user_id: Str, role: Int, make_edit: fn(edit State)) -> Bool {
  var before = State {}
  before.versions.put(1, a_version())
  before.texts.put(1, "The fee is $5.")
  add_passage(edit before, "ann", 0)
  var after = copy before, tx = saved_state.fake_tx(user_id, Moment.epoch(), role: role)
  make_edit(edit after)
  saved_state.run_rules(before, after, edit tx)
  tx.broken_rule is none
}

fn add_comments(edit state: State, count: Int) {
  comment = Comment { bytes: Span { start: 0, end: 3 }, text: "Hm.", posted_at: Moment.epoch() }
  for n in 0..count { state.comments.put((1, "{n}"), comment) }
}

test "a version has at most 2,000 comments" {
  expect is_allowed("boss", admin_role, state => add_comments(edit state, 2_000))
  expect not is_allowed("boss", admin_role, state => add_comments(edit state, 2_001))
}

test "only staff post" (is_staff: Bool) {
  role = if is_staff { staff_role } else { 0 }
  expect is_allowed("ann", role, state => state.bills.put("b", Bill { name: "HB 2" })) == is_staff
  expect is_allowed("ann", role, state => state.versions.put(2, a_version())) == is_staff
  expect is_allowed("ann", role, state => state.texts.put(2, "No fee.")) == is_staff
  expect is_allowed("ann", role, state => add_comments(edit state, 1)) == is_staff
}

test "a posted version never changes" {
  expect not is_allowed("boss", admin_role, state => state.texts.put(1, "The fee is $6."))
  expect not is_allowed("boss", admin_role, state => state.texts.remove(1))
  expect not is_allowed("boss", admin_role, state => state.versions.remove(1))
}

test "a member's rows are changed only for that member" {
  expect is_allowed("ann", 0, state => state.passages.remove(("ann", "0")))
  expect not is_allowed("boss", admin_role, state => state.passages.remove(("ann", "0")))
  expect not is_allowed("bo", 0, state => add_passage(edit state, "ann", 1))
  expect is_allowed("ann", 0, state => state.add_update("ann", an_update(2)))
  expect not is_allowed("bo", 0, state => state.feeds.remove("ann"))
  expect is_allowed("ann", 0, state => state.set_quiet("ann", "0", true))
  expect not is_allowed("boss", admin_role, state => state.set_quiet("ann", "0", true))
  (key, owner) = each(("ann", "bo"), ("bo", "ann"))
  expect not is_allowed("bo", 0, state => state.updates.put((key, 1), Private(owner, an_update(2))))
  expect not is_allowed(
    "bo",
    0,
    state => state.passages.put(("bo", "1"), Private("ann", a_passage())),
  )
}

test "a member follows at most 1,000 passages" {
  expect is_allowed("ann", 0, state => for n in 1..1_000 { add_passage(edit state, "ann", n) })
  expect not is_allowed("ann", 0, state => for n in 1..1_001 { add_passage(edit state, "ann", n) })
}

test "a removed member's rows are deleted, and nobody else's are" {
  var state = State {}, tx = saved_state.fake_tx("ann", Moment.epoch())
  for member in ["ann", "bo"] {
    add_passage(edit state, member, 0)
    state.set_quiet(member, "0", true)
    for version in 0..1_500 { state.add_update(member, an_update(version)) }
  }

  while state.remove_member(edit tx, "ann") {}
  expect state.passages.all().keys() == [("bo", "0")] and state.feeds.all().keys() == ["bo"]
  expect state.quiet.all().keys() == [("bo", "0")]
  expect state.updates.size() == 1_500 and state.updates.count_under("bo") == 1_500
}
