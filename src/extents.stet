// Settles where a match begins and ends. The search sees only the passage's own words, and these
// steps also look at what's around them in both texts.
import ./continuations
import ./edges
import ./matching { Match }
import ./neighbors
import ./openings
import ./rows
import ./span { Span }

// Returns the words that the passage has become, with all that its sentences have gained.
pub fn settled(take matched: Match) -> Span {
  // An inserted row can pass for the passage's own. The later steps look only around the match's
  // ends, so those have to be in the right rows first.
  matched.to = rows.settled(matched)
  matched.to = edges.with_standing_words(matched)

  // That may have reached into a neighbor, as the search may. It's given back before any sentence
  // is completed, or all of it would be taken in.
  matched.to.start = neighbors.start_past_old_items(matched)
  matched.to.end = neighbors.end_before_old_items(matched)
  matched.to = edges.with_whole_sentences(matched)

  // The start comes first, since it decides which lists are the passage's own, and those decide
  // where it ends.
  matched.to.start = openings.start_of(matched)
  matched.to.end = continuations.end_of(matched)
  matched.to
}
