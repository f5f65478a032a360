// The English words that matter to how a bill is read. All are in lower case, with no hyphens.

fn list_of(words: Str) -> List<Text> { words.words().map(word => "{word}") }

fn set_of(words: Str) -> Set<Text> { Set.of(list_of(words)) }

const ones = "one two three four five six seven eight nine"
const tens = "twenty thirty forty fifty sixty seventy eighty ninety"
const ordinals = "first second third fourth fifth sixth seventh eighth ninth tenth"

fn spell_numbers() -> Set<Text> {
  var all = set_of("""
    {ones} {tens} {ordinals} zero ten eleven twelve thirteen fourteen fifteen sixteen seventeen
    eighteen nineteen hundred thousand million billion trillion dozen half twice double triple
    """)

  for ten in tens.words() {
    for unit in "{ones} {ordinals}".words() { all.add("{ten}{unit}") }
  }

  for count in ones.words() {
    for part in "half quarter hundred thousand {ordinals}".words() {
      all.extend(["{count}{part}", "{count}{part}s"])
    }
  }

  all
}

pub const number_words = spell_numbers()

pub fn could_be_year(number: Int?) -> Bool { number is some(1900..=2200) }

pub const currency_signs = set_of("$ € £ ¥ ¢")

pub const units = set_of("""
  % percent per centum dollar dollars cent cents euros pounds hour hours minute minutes day days
  week weeks month months year years calendar business working foot feet inch inches mile miles
  meters acre acres ton tons gallon gallons ounce ounces lbs gram grams kilograms milligrams liters
  mills kilowatts megawatts mg kg ml mm cm km kw kwh mw mwh ppm ppb
  """)

// Units whose capitals tell milli from mega, or bits from bytes.
pub const symbols = set_of("mg mm ml mw mwh mj mv mhz mpa kb mb gb tb kbps mbps gbps")

// Words that can turn a rule into its opposite.
pub const negations = set_of("""
  no not never none nor neither nothing nobody nowhere non cannot can't won't shan't don't doesn't
  isn't aren't mustn't without unless except prohibited unlawful
  """)

// A word has lost its hyphens, so "non-resident" is "nonresident".
pub fn is_negation(word: Str) -> Bool {
  negations.has(word) or (word.starts_with("non") and word != "nonetheless")
}

// Words that are in nearly every provision, and so say little about which one this is.
pub const common_words = set_of("""
  a an the this that these those such any each all of to in on at by for from with under as and or
  if is are be been has have shall may must which who its than section subsection paragraph act
  """)

// The parts of a law that a heading can name.
pub const divisions = set_of("""
  § section sec article art title subtitle chapter subchapter part subpart division subdivision subd
  rule clause schedule
  """)

fn name_parts() -> Set<Text> {
  var names = divisions.union(set_of("subsection paragraph subparagraph subclause item"))
  for name in names.keys() { names.add("{name}s") }
  names
}

// A label that follows one of these is a cross-reference.
pub const part_names = name_parts()

// So is one that follows one of these and a period, unless it begins a provision.
pub const short_part_names = set_of("par pars paras sub subs subds subsecs cl")

// A heading never follows one of these, but a cross-reference does.
pub const referring_words = set_of("""
  , ( to of under in by see with and or from through code act law statutes amending repealing
  this violate violates violating
  """)

// A title has none of these, and nearly every provision has one.
pub const operative_words = set_of("shall may must means")

pub const verbs = operative_words.union(set_of("is are was were has have will applies apply"))

pub const clause_openers = set_of("who which that if when where unless")

// A phrase that has one of these is more than a name.
pub const clause_words = verbs.union(clause_openers)

// A clause that has one of these and ends in a colon introduces the text of a law.
pub const enacting_words = set_of("enacted enacts amended read insert inserting adding")

// The period after one of these doesn't end a sentence.
pub const abbreviations = set_of("""
  no nos sec secs art ch subd stat ann rev reg pub p pp seq approx max min jan feb mar apr jun jul
  aug sep sept oct nov dec mr mrs ms dr v vol para subsec subch subpt pt tit ss par pars paras
  sub subs subds subsecs cl
  """)

// The period after one of these may end a sentence, or be part of a name.
pub const name_abbreviations = set_of("""
  st mt ft ave inc co corp ltd dept gov govt gen admin fed civ cal fla minn tex wis
  """)

// So may the period after one of these, if it has a capital, as in "Wash. Rev. Code".
pub const citing_words = set_of("""
  ala ariz ark calif colo conn del ga haw ill ind kan ky la md me mass mich miss mo mont neb nev
  okla or ore pa tenn vt va wash wisc wyo
  const comp cons consol supp cum sess spec ex exec ord res regs rul proc prac crim evid cir ct app
  dist sup jud cong rec rep doc div amend op att'y
  agric bus com corr educ elec envtl fam fin gov't ins lab loc mun nat occ prob prof saf serv servs
  soc transp treas util veh welf
  jr sr hon sen pres lt col capt sgt blvd rd hwy rte bldg ste twp cnty univ hosp assn ass'n bros
  dep't comm comm'n bd natl nat'l intl int'l
  """)

pub fn is_short_name(word: Str) -> Bool { name_abbreviations.has(word) or citing_words.has(word) }

// An initial may follow one of these, as in "Ph.D.".
pub const degree_stems = set_of("ph ed ll sc psy pharm")

pub const sentence_openers = set_of("The A An No Any Each Every All If In This For".lower_ascii())

// The words by which a running header names its bill, its printing or its page.
pub const header_words = set_of("""
  bill file resolution act session regular special legislature congress assembly page p. revisor
  draft introduced engrossed engrossment enrolled amended substitute h. s. b. r. f. ab hb sb hf sf
  hr sr lb ld hjr sjr hcr scr cshb cssb shb ssb eshb essb
  """)
