// Sentences that resemble each other, and bills that are made of them.

pub const leash = "A dog in a state park must be kept on a leash."

pub const rule = "Each hauler must pay the county clerk $500 for a permit."
pub const raised = "Each hauler must pay the county clerk $750 for a permit."

pub const insured = "A broker must carry liability insurance of $1,000."
pub const hearing = "The commissioner may adopt rules after notice and a hearing in every county."

pub const record = "The operator of a landfill shall keep a written record of every load that it "
  + "accepts, and shall show that record to an inspector on request."

pub const fee = sentence("F")
pub const ambulances = sentence("H")

// A letter names a sentence, and a figure after it replaces its amount, as in "P5000".
pub fn sentence(name: Str) -> Text {
  figure = name[1..].to_int().map(it => it.with_commas())
  fine = "and may be fined not more than ${figure else "1,000"}."
  charge = "fee of ${figure else "500"} to the department."
  grants = "The commissioner of health shall award grants to"
  match name[..1] {
    "P" => "A person who sells fireworks without a permit is guilty of a misdemeanor {fine}"
    "G" => "A driver who hauls gravel without a permit is guilty of a misdemeanor {fine}"
    "T" => "A driver who hauls gravel without a tarp is guilty of an infraction {fine}"
    "F" => "Each hauler shall pay a permit {charge}"
    "K" => "Each broker shall pay a permit {charge}"
    "L" => "Each hauler shall pay a license {charge}"
    "H" => "{grants} rural hospitals for the purchase of ambulances."
    "S" => "{grants} dental schools that train hygienists."
    "D" => leash
    "C" => "Cows may graze beside any county road."
    else => panic("no sentence has that letter")
  }
}

// Puts each of the named sentences, as in "G D P5000", in a numbered section of its own.
pub fn sections(names: Str) -> Text {
  all = names.words().list()
  List.filled_by(all.size, at => "SEC. {at + 1}. {sentence(all[at])}").join("\n")
}
