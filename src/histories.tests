// Takes a passage through a series of versions, as a member's checks would, without a server.
import ./changes { Change }
import ./margins
import ./marked { marked, stretch }
import ./passage { Finding, Passage, Sighting, Source }
import ./search { Document }
import ./tokens
import ./wording

pub fn document_of(text: Str) -> Frozen<Document> {
  Frozen.of(Document(wording.words_of(text, margins.has_line_numbers(tokens.scan(text)))))
}

// Follows the passage that's marked in a version of bill A through later versions, each of which
// begins with its bill's letter. Returns what's found in each.
pub fn findings(first: Str, versions: [Str]) -> List<Finding?> {
  start = marked(first)
  var passage = Passage("A", Sighting { version: 1, bytes: start.bytes }, 1)
  var documents: List<Frozen<Document>> = [document_of(start.text)], all = List<Finding?>()
  passage.advance("A", none)
  for version in versions {
    (bill, later) = (version[..1], document_of(version[2..]))
    sources =
      passage.sources(bill).map(it => Source { sighting: it, document: documents[it.version - 1] })
    finding = passage.examine(bill, sources, later.value)
    passage.advance(bill, finding?.outcome)
    documents.push(later)
    all.push(finding)
  }

  all
}

pub fn history(first: Str, versions: [Str]) -> Text {
  findings(first, versions).map(it => it.map(describe) else "-").join(", ")
}

fn describe(finding: Finding) -> Text {
  outcome = match finding.outcome {
    :kept(_) => "kept"
    :altered(_, changed) => "altered {changed.size}"
    :copied(_, changed) => "copied {changed.size} from {finding.earlier.version}"
    :dropped => "dropped"
  }

  if finding.is_restored { "back {outcome}" } else { outcome }
}

// Like `history`, but expects the passage to be found where it's marked in each version that has
// it, and gives the changes as "removed>added".
pub fn updates(first: Str, versions: [Str]) -> List<Text> {
  posted = versions.map(it => it.replace("[", "").replace("]", ""))
  texts = [marked(first).text] + posted.map(it => "{it[2..]}")
  all = findings(first, posted.map(it => it[..]))
  List.filled_by(all.size, at => {
    Finding { earlier, outcome, .. } = all[at] else return "-"
    (status, changed): (Str, List<Change>) = match outcome {
      :kept(_) => ("kept", [])
      :altered(_, listed) => ("altered", listed)
      :copied(_, listed) => ("copied", listed)
      :dropped => return "dropped"
    }

    (was, now) = (texts[earlier.version - 1], marked(versions[at][2..]))
    expect stretch(now.text, outcome.bytes()) == stretch(now.text, now.bytes)
    expect outcome.bytes() == now.bytes
    shown = changed.map(it => "{stretch(was, it.removed)}>{stretch(now.text, it.added)}")
    "{"{status} {shown.join("|")}".trim()}"
  })
}
