// How many sentences after a text's first word its last comes.
fn distance(text: Str) -> Int { wording.words_of(text, false).last()?.sentence else 0 }

test distance {
  "Firms dig. Farms sell. 25 percent is theirs. $5 is ours."           => 2
  "Firms must pay $5. 25 percent is theirs."                           => 1
  "Who digs? Firms do. (Farms sell.) Vans stop."                       => 3
  "(a) Firms dig. (b) farms sell."                                     => 1
  "Firms may: (1) Dig; (2) Fill; and (3) Sell."                        => 0
  "(a) In general.—Firms dig."                                         => 0
  "See 31 U.S.C. 6304, Minn. Stat. 16B.97 and 42 C.F.R. § 410.40 now." => 0
  "See Pub. L. No. 117-58, Mass. Gen. Laws ch. 5 and N.Y. Educ. Law now." => 0
  "See Cal. Health & Saf. Code, 5 F. Supp. 2d 9 (8th Cir. 1999), para. 4." => 0
  "Meet Dr. Jo B. Lee Jr. in St. Paul at 9 a.m. Monday, etc. or not."  => 0
  "Pay Acme Inc. The clerk is in the U.S. A van stops."                => 2
  "Pay under part B. Dogs must be fed. Vans stop."                     => 2
  "Subd. 1. Firms dig. Subd. 2. Farms sell."                           => 1
  "SEC. 1. Firms dig. SEC. 2. Farms sell."                             => 2
  "SEC. 1. Firms dig; SEC. 2. (a) Farms sell."                         => 2
}
