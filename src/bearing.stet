// Says, for claims only, which words around a passage bear on it. This follows NOTES.md, and shares
// no code or limit with src/excerpts, which has to gather exactly these.
import ./span { Span }
import ./wording { Word }

// A period that its sentence goes on after, perhaps past a bracket. A caption's has a dash next.
pub spec fn is_mid_sentence(words: [Word], at: Int) -> Bool {
  require 0 <= at < words.size

  next = if words.get(at + 1)?.key == ")" { at + 2 } else { at + 1 }
  words[at].kind is :full_stop
    and words.get(next) is some(word)
    and word.sentence == words[at].sentence
    and word.key is not ")" | "—" | "-"
}

// No sentence begins with a comma or a small letter.
pub spec fn is_run_on(words: [Word], at: Int) -> Bool {
  words.get(at + 1) is some(next)
    and (next.key == ","
      or (not next.is_capitalized and next.kind is :content | :common | :negation))
}

// A word in the clause that the passage starts in, or in one that opens its unlabelled list. A
// semicolon ends an item, and a period just before the passage most likely ends a sentence.
pub spec fn is_in_own_clause(words: [Word], at: Int, start: Int) -> Bool {
  require 0 <= at <= start < words.size

  start - at <= 300 and every mark in at..start {
    match words[mark].kind {
      :full_stop => is_mid_sentence(words, mark) and (mark + 1 < start or is_run_on(words, mark))
      :semicolon => any colon in at..mark {
        words[colon].kind is :list_opener and not words[colon + 1].is_labelled
      }
      else => true
    }
  }
}

// A word in the clause that ends at `last`, which an abbreviation's period doesn't interrupt.
pub spec fn is_in_clause_to(words: [Word], at: Int, last: Int) -> Bool {
  require 0 <= at and last < words.size

  at <= last and every mark in at..last {
    if words[mark].kind.ends_clause {
      words[mark].kind is :full_stop
        and not words[mark + 1].is_labelled
        and (not words[mark + 1].is_capitalized or words[mark + 1].sentence == words[mark].sentence)
    }
  }
}

// A word in the clause that opens a labelled list which `item` is in, at any depth or distance.
pub spec fn opens_list_of(words: [Word], at: Int, item: Int) -> Bool {
  require 0 <= at and 0 <= item < words.size
  decreases item

  words[item].opener is some(last)
    and last < item
    and (is_in_clause_to(words, at, last) or opens_list_of(words, at, last))
}

pub spec fn governs(words: [Word], at: Int, passage: Span) -> Bool {
  0 <= at < passage.start < passage.end <= words.size
    and (is_in_own_clause(words, at, passage.start)
      or opens_list_of(words, at, passage.start)
      or opens_list_of(words, at, passage.end - 1))
}

// Part of an amount that the passage begins in.
pub spec fn leads_amount(words: [Word], at: Int, passage: Span) -> Bool {
  0 <= at < passage.start < words.size
    and passage.start - at <= 300
    and words[passage.start].kind is :amount | :unit
    and every i in at..passage.start { words[i].kind is :amount | :unit or words[i].key == "-" }
}

// Part of an amount that the passage ends in or announces, or a negation in the rest of its clause.
pub spec fn qualifies(words: [Word], at: Int, passage: Span) -> Bool {
  end = passage.end
  if not (0 < end <= at < words.size and at - end < 300) { return false }
  last = words[end - 1]
  if last.kind is :list_opener {
    return every i in end..=at { words[i].kind is :amount | :unit }
  }

  is_in_clause = every i in end - 1..=at {
    if words[i].kind.ends_clause {
      is_mid_sentence(words, i) and (i > end or is_run_on(words, i))
    }
  }

  is_in_amount = last.kind is :amount | :unit and every i in end..=at {
    words[i].kind is :amount | :unit or words[i].key is "-" | "/"
  }

  is_in_clause and (is_in_amount or words[at].kind is :negation)
}

// One of the closing words of a list that the passage ends in, at any distance in its sentence.
pub spec fn closes_list(words: [Word], at: Int, passage: Span) -> Bool {
  last = passage.end - 1
  0 <= last < at < words.size
    and (every i in last..=at { words[i].sentence == words[last].sentence })
    and any items in words[at].closes { items.start <= last < items.end }
}

pub spec fn follows(words: [Word], at: Int, passage: Span) -> Bool {
  qualifies(words, at, passage) or (closes_list(words, at, passage) and words[at].kind is :negation)
}

pub spec fn closing(words: [Word], passage: Span) -> [Word] {
  words.filter(word => closes_list(words, word.position, passage))
}

pub spec fn lead_in(words: [Word], passage: Span) -> [Word] {
  words.filter(word => governs(words, word.position, passage))
}

// The negations and the parts of amounts that count with a passage, on each side of it.
pub spec fn before(words: [Word], passage: Span) -> [Word] {
  lead_in(words, passage).filter(word => word.kind is :negation)
    + words.filter(word => leads_amount(words, word.position, passage))
}

pub spec fn after(words: [Word], passage: Span) -> [Word] {
  words.filter(word => follows(words, word.position, passage))
}
