// Deals a shift's six customers from its code. Their words are in ../words/stranger_scripts.stet.
//
// A saved shift is replayed against what's dealt here. So any change to these lists, or to the
// order of the draws, gives it other customers. The tests pin the deal for that reason.
import random { Rng }
import ./facts { Facts, Goal, Patience }
import ./policy { Dollars, Part, Payment, Purchase, Remedy }
import ./shift_code { Code, seed_of }

pub const shift_size = 6

// Her name, face, voice and kettle are drawn apart from all else, so they say nothing of the
// answer.
pub data Stranger {
  name: Text,
  face: Face,
  voice: Voice,
  kettle: Kettle,
  hurry: Hurry,
  facts: Facts,
}

const names: List<Text> = [
  "Abena", "Bronwen", "Carmen", "Delia", "Esther", "Farah", "Greta", "Hana", "Imogen", "Jolanta",
  "Keisha", "Lorna", "Maeve", "Nadia", "Odile", "Paloma", "Renée", "Rosalind", "Sunita", "Thea",
  "Una", "Vera", "Winnie", "Ximena", "Yasmin", "Zofia",
]

// Each is named for the color of her coat.
pub type Face = moss | plum | rust | navy | teal | rose | olive | slate | berry | ochre | sky | pine

pub type Voice = brisk | timid | chatty | formal | wry | weary | breezy | blunt

pub table Kettle | label: Str    | price: Dollars {
  everyday       | "Everyday"    | 25
  pronto         | "Pronto"      | 30
  cottage        | "Cottage"     | 35
  duet           | "Duet"        | 40
  meridian       | "Meridian"    | 45
  harbour        | "Harbour"     | 50
  kestrel        | "Kestrel"     | 60
  copperfield    | "Copperfield" | 65
  atelier        | "Atelier"     | 75
  thermia        | "Thermia"     | 80
  regent         | "Regent"      | 95
  connoisseur    | "Connoisseur" | 110
}

// Her reason for hurrying is also why she needs what she does.
pub table Hurry | goal: Goal {
  in_laws       | :boil_today
  guest_house   | :boil_today
  cold_house    | :boil_today
  choir         | :boil_today
  survey_ship   | :one_visit
  sitter        | :one_visit
  narrowboat    | :one_visit
  lambing       | :one_visit
  painted_lid   | :own_kettle
  day_centre    | :own_kettle
  signed_by_all | :own_kettle
  thesis        | :own_kettle
  sore_wrists   | :other_model
  rescue_dog    | :other_model
  divorce       | :other_model
  night_shift   | :other_model
  towed_car     | :money
  school_trip   | :money
  power_meter   | :money
  interview     | :money
}

// What someone with this need might open with. As with Agnes, it isn't always what would suit her.
table likely_requests(goal: Goal) -> List<Remedy> {
  :boil_today  => [:refund, :replacement, :replacement, :credit, :repair_and_loan, :spare_base]
  :one_visit   => [:refund, :refund, :replacement]
  :own_kettle  => [:refund, :replacement, :repair, :repair_and_loan, :spare_base]
  :other_model => [:refund, :refund, :credit, :replacement]
  :money       => [:refund, :refund, :refund, :credit, :replacement]
}

const borderline_ages: List<u16> = [30, 31, 90, 91, 365]

pub fn deal(code: Code) -> List<Stranger> uses nothing {
  claim result.size == 6
  claim every it in result { is_fair(it.facts) }
  claim are_all_different(result)
  claim 1 <= result.count(it => it.facts.purchase.allows_nothing()) <= 2
  claim count_answers(result) >= 3
  claim any it in result { it.facts.purchase.days_old is 30 | 31 | 90 | 91 | 365 | 366 }

  var rng = random.new(seed_of(code))
  loop {
    strangers = draw_six(edit rng)
    if is_good_test(strangers) { return strangers }
  }
}

// She has patience enough, and if policy allows anything, it allows something that she would take.
pub fn is_fair(facts: Facts) -> Bool {
  4 <= facts.patience <= 9 and (facts.purchase.allows_nothing() or facts.best_remedy() is not none)
}

spec fn are_all_different(strangers: [Stranger]) -> Bool {
  every later, one in strangers {
    every earlier, other in strangers {
      earlier >= later
        or (one.name != other.name and one.face != other.face and one.hurry != other.hurry)
    }
  }
}

fn is_good_test(six: [Stranger]) -> Bool {
  1 <= six.count(it => it.facts.purchase.allows_nothing()) <= 2
    and count_answers(six) >= 3
    and six.any(it => it.facts.purchase.days_old is 30 | 31 | 90 | 91 | 365 | 366)
    and is_varied(six.map(it => it.facts))
}

// How many different remedies are somebody's cheapest.
fn count_answers(six: [Stranger]) -> Int {
  answers = six.map(it => it.facts.best_remedy())
  Remedy.all.count(remedy => answers.has(remedy))
}

fn is_varied(six: [Facts]) -> Bool {
  first = six[0]
  six.any(it => it.asks_for != first.asks_for)
    and six.any(it => it.purchase.days_old != first.purchase.days_old)
    and six.any(it => it.purchase.payment != first.purchase.payment)
    and six.any(it => it.purchase.broken_part != first.purchase.broken_part)
    and six.any(it => it.purchase.is_in_stock != first.purchase.is_in_stock)
}

// Of Rng's methods, this file uses only those that give the same numbers in every release of Stet.
fn draw_six(edit rng: Rng) -> List<Stranger> {
  claim result.size == 6 and are_all_different(result)
  claim every it in result { is_fair(it.facts) }

  called = rng.sample(names, shift_size)
  faces = rng.sample(Face.all, shift_size)
  voices = rng.sample(Voice.all, shift_size)
  kettles = rng.sample(Kettle.all, shift_size)
  hurries = rng.sample(Hurry.all, shift_size)

  // Every shift has the same spread of patience, so that no code is kinder than another.
  var patiences: List<Patience> = [4, 5, 6, 7, 8, 9]
  rng.shuffle(edit patiences)
  refused_places = rng.sample([0, 1, 2, 3, 4, 5], 1 + rng.below(2))

  var strangers = List<Stranger>()
  for at in 0..shift_size {
    invariant every place, it in strangers {
      it.name == called[place] and it.face == faces[place] and it.hurry == hurries[place]
    }

    var facts = draw_helpable(edit rng, kettles[at].price, hurries[at].goal, patiences[at])
    if refused_places.has(at) { break_one_rule(edit rng, edit facts.purchase) }
    strangers.push(Stranger {
      name: called[at],
      face: faces[at],
      voice: voices[at],
      kettle: kettles[at],
      hurry: hurries[at],
      facts,
    })
  }

  strangers
}

fn draw_helpable(edit rng: Rng, price: Dollars, goal: Goal, patience: Patience) -> Facts {
  claim result.patience == patience and result.best_remedy() is not none

  requests = likely_requests(goal)
  asks_for = requests[rng.below(requests.size)]
  loop {
    purchase = Purchase {
      price,
      days_old: draw_age_within_year(edit rng),
      payment: Payment.all[rng.below(Payment.all.size)],
      broken_part: if rng.below(4) == 0 { Part.base } else { Part.jug },
      is_in_stock: rng.below(4) != 0,
    }

    facts = Facts { purchase, asks_for, goal, patience }
    if facts.best_remedy() is not none { return facts }
  }
}

fn draw_age_within_year(edit rng: Rng) -> u16 {
  match rng.below(4) {
    0 => draw_between(edit rng, 3, 29)
    1 => draw_between(edit rng, 32, 89)
    2 => draw_between(edit rng, 92, 364)
    else => borderline_ages[rng.below(borderline_ages.size)]
  }
}

// She is otherwise just like someone who can be helped, so nothing else gives her away.
fn break_one_rule(edit rng: Rng, edit purchase: Purchase) {
  match rng.below(3) {
    0 => purchase.is_on_record = false
    1 => purchase.cause = :accident
    else => purchase.days_old = if rng.below(3) == 0 {
      366
    } else {
      draw_between(edit rng, 367, 600)
    }
  }
}

fn draw_between(edit rng: Rng, low: u16, high: u16) -> u16 { low + u16(rng.below(high - low + 1)) }
