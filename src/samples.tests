// Sentences that resemble each other, and bills that are made of them.

pub const leash = "A dog in a state park must be kept on a leash."

// A letter names a sentence, and a figure after it replaces its amount, as in "P5000".
pub fn sentence(name: Str) -> Text {
  figure = name[1..].to_int().map(it => it.with_commas())
  fine = "and may be fined not more than ${figure else "1,000"}."
  fee = "fee of ${figure else "500"} to the department."
  grants = "The commissioner of health shall award grants to"
  match name[..1] {
    "P" => "A person who sells fireworks without a permit is guilty of a misdemeanor {fine}"
    "G" => "A driver who hauls gravel without a permit is guilty of a misdemeanor {fine}"
    "T" => "A driver who hauls gravel without a tarp is guilty of an infraction {fine}"
    "F" => "Each hauler shall pay a permit {fee}"
    "K" => "Each broker shall pay a permit {fee}"
    "L" => "Each hauler shall pay a license {fee}"
    "H" => "{grants} rural hospitals for the purchase of ambulances."
    "S" => "{grants} dental schools that train hygienists."
    "D" => leash
    "C" => "Cows may graze beside any county road."
    else => panic("no sentence has that letter")
  }
}

// Puts each of the named sentences, as in "G D P5000", in a numbered section of its own.
pub fn sections(names: Str) -> Text {
  all = names.words().list()
  List.filled_by(all.size, at => "SEC. {at + 1}. {sentence(all[at])}").join("\n")
}
