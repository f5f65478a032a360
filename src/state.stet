// The stored data, and the rules that every change to it has to pass.
import server/private_rows { Private }
import server/saved_state { Tx }
import server/store
import ./passage { Finding, Passage, VersionId }
import ./span { Span }

pub const staff_role = 1
pub const admin_role = 2

pub type Name = Text where not it.is_blank() and it.size <= 500, "must have 1 to 500 bytes"

pub data Bill { name: Name }

pub data Version {
  bill: Text,
  label: Name,
  commentary: Text,
  has_line_numbers: Bool,
  posted_at: Moment,
  // If this is false, `has_line_numbers` was decided without looking for margins such as "2.14".
  knew_all_margins: Bool = false,
}

pub data VersionIndexes { bill: store.Index<Text> }

pub VersionIndexes is store.Indexes<VersionId, Version> {
  fn add_keys(edit self, _id: VersionId, version: Version) { @bill.add(version.bill) }
}

pub type CommentText = Text
  where not it.is_blank() and it.size <= 10_000, "must have 1 to 10,000 bytes"

pub data Comment { bytes: Span, text: CommentText, posted_at: Moment }

pub const max_comments = 2_000
pub const max_passages = 1_000

pub data PassageIndexes { progress: store.Index<(Text, VersionId)> }

pub PassageIndexes is store.Indexes<(Text, Text), Private<Passage>> {
  fn add_keys(edit self, key: (Text, Text), row: Private<Passage>) {
    @progress.add((key.0, row.read_for_index(@progress).checked_through))
  }
}

// An update with no `place` was stored before a bill could have several, so it's about the first.
pub data Update { passage: Text, version: VersionId, finding: Finding, place: Int? = none }

pub data UpdateIndexes { about: store.Index<(Text, Text, VersionId, Int)> }

pub UpdateIndexes is store.Indexes<(Text, Int), Private<Update>> {
  // No place has two updates for one version.
  fn add_keys(edit self, key: (Text, Int), row: Private<Update>) {
    Update { passage, version, place, .. } = row.read_for_index(@about)
    @about.add_unique((key.0, passage, version, place else 0))
  }
}

pub type State {
  pub bills: store.Table<Text, Bill> = store.Table(),
  pub versions: store.Table<VersionId, Version, store.InMemory, VersionIndexes> = store.Table(),
  pub texts: store.Table<VersionId, Text> = store.Table(),
  pub comments: store.Table<(VersionId, Text), Comment> = store.Table(),
  // The keys of a member's own rows begin with their id.
  pub passages: store.Table<(Text, Text), Private<Passage>, store.InMemory, PassageIndexes> =
    store.Table(),
  pub updates: store.Table<(Text, Int), Private<Update>, store.InMemory, UpdateIndexes> =
    store.Table(),
  // The number of the last update of each member who has followed anything. None is used twice.
  pub feeds: store.Table<Text, Int> = store.Table(),
  // The keys of the passages that are quiet. This isn't in a passage's own row, since a change to
  // that has a check that's under way done again, which would give its updates other numbers.
  pub quiet: store.Table<(Text, Text), ()> = store.Table(),
}

pub fn State.latest_version(self) -> VersionId { @versions.size() }

pub fn State.bill(self, id: Str) -> Bill { @bills.get(id) else panic("no bill is ever removed") }

pub fn State.version(self, id: VersionId) -> Version {
  @versions.get(id) else panic("no version is ever removed")
}

// Whether any of a member's passages has yet to be checked against some version.
pub fn State.is_behind(self, member: Str) -> Bool {
  by_progress = @passages.all_by(it => it.progress).under(member)
  by_progress.before((member, @latest_version())).limit(1).count() > 0
}

pub fn State.add_update(edit self, member: Str, take update: Update) {
  number = (@feeds.get(member) else panic("a follower has a feed")) + 1
  @feeds.put(member, number)
  @updates.insert((member, number), Private(member, update))
}

pub fn State.is_quiet(self, member: Str, id: Str) -> Bool { @quiet.has((member, id)) }

pub fn State.set_quiet(edit self, member: Str, id: Str, is_quiet: Bool) {
  claim (@quiet.row((member, id)) is not none) == is_quiet

  // Nothing is lost: no update, number or place changes, and nor does another passage's setting.
  claim identical(self, State { ..old self, quiet: @quiet })
  claim @quiet.differs_only_at(old @quiet, (member, id))

  if is_quiet { @quiet.put((member, id), ()) } else { @quiet.remove((member, id)) }
}

pub State is store.Tables

pub const database = saved_state.Database<State>.new()

// Deletes some of a removed member's rows, and returns whether there may be more. The library calls
// it as that member.
pub fn State.remove_member(edit self, edit tx: Tx, _member_id: Str) -> Bool {
  // A new table won't compile until it's listed here.
  State {
    bills: _,
    versions: _,
    texts: _,
    comments: _,
    passages: _,
    updates: _,
    feeds: _,
    quiet: _,
  } = self

  _ = @passages.remove_range(:under(tx.user_id))
  _ = @quiet.remove_range(:under(tx.user_id))
  @feeds.remove(tx.user_id)
  not @updates.remove_range(:under(tx.user_id), limit: 1_000).is_empty()
}

pub State is saved_state.Stored {
  keeps_members = true
  keeps_jobs = true

  fn rules(before: State, after: State, edit tx: Tx) {
    // A new table won't compile until it's listed here.
    State { bills, versions, texts, comments, passages, updates, feeds, quiet } = after

    is_staff = tx.role >= staff_role
    by_staff = bills.all_changes(before.bills, (_, _, _) => is_staff)
      and versions.all_changes(before.versions, (_, _, _) => is_staff)
      and texts.all_changes(before.texts, (_, _, _) => is_staff)
      and comments.all_changes(before.comments, (_, _, _) => is_staff)
    kept_by_staff = tx.keeps_rule("only staff post", by_staff)
    proved require kept_by_staff

    // Quotes are stored as offsets into these texts.
    is_final = versions.all_old_rows(before.versions, _ => false)
      and texts.all_old_rows(before.texts, _ => false)
    kept_is_final = tx.keeps_rule("a posted version never changes", is_final)
    proved require kept_is_final

    few_comments = comments.all_changes(before.comments, ((version, _), _, _) => {
      comments.count_under(version) <= max_comments
    })

    tx.guard_rule(
      "a version has at most 2,000 comments",
      few_comments,
      message: "That version has too many comments.",
    )

    only_own = passages.all_changes(before.passages, ((member, _), _, _) => member == tx.user_id)
      and passages.all_new_values(before.passages, row => row.owner, id => id == tx.user_id)
      and updates.all_changes(before.updates, ((member, _), _, _) => member == tx.user_id)
      and updates.all_new_values(before.updates, row => row.owner, id => id == tx.user_id)
      and feeds.all_changes(before.feeds, (member, _, _) => member == tx.user_id)
      and quiet.all_changes(before.quiet, ((member, _), _, _) => member == tx.user_id)
    kept_only_own = tx.keeps_rule("a member's rows are changed only for that member", only_own)
    proved require kept_only_own

    few_passages = passages.count_under(tx.user_id) <= max_passages
    tx.guard_rule(
      "a member follows at most 1,000 passages",
      few_passages,
      message: "You follow too many passages.",
    )
  }
}
