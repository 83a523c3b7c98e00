// A table of invented diners, and the words in which they make their requests.
import random { Rng }
import ./difficulty { TableSize }
import ./menu { Change, Order }
import ./practice
import ./script
import ./talk { Kind, Remark, Seat, Talk, Tweak }

// No two names begin with the same letter, so that they're easy to tell apart.
pub table Diner | title: Str | possessive: Str {
  ana           | "Ana"      | "hers"
  bruno         | "Bruno"    | "his"
  chidi         | "Chidi"    | "his"
  dara          | "Dara"     | "theirs"
  elif          | "Elif"     | "hers"
  farid         | "Farid"    | "his"
  grace         | "Grace"    | "hers"
  hiro          | "Hiro"     | "his"
  ines          | "Ines"     | "hers"
  jules         | "Jules"    | "theirs"
  kofi          | "Kofi"     | "his"
  lena          | "Lena"     | "hers"
  mei           | "Mei"      | "hers"
  noor          | "Noor"     | "hers"
  omar          | "Omar"     | "his"
  priya         | "Priya"    | "hers"
  sam           | "Sam"      | "theirs"
  tomas         | "Tomas"    | "his"
}

// `nods_at` says who is meant by "hers".
pub data Line { seat: Seat, nods_at: Seat?, words: Text }

// Whether the line is by the remark's speaker, with a nod at just the diner who's copied.
spec fn is_line_for(remark: Remark, line: Line) -> Bool {
  line.seat == remark.seat
    and if remark.request is :same_as(source, _) {
      line.nods_at == source
    } else {
      line.nods_at is none
    }
}

pub type Party {
  pub readonly diners: List<Diner>,
  pub readonly talk: Talk,
  pub readonly lines: List<Line>,
}
  // `diners` is by seat, and `lines` has one for each remark of the talk.
  claim @diners.size == @talk.orders.size and @lines.size == @talk.remarks.size
  claim every at, line in @lines { is_line_for(@talk.remarks[at], line) }
  // The replays rely on this.
  claim @talk.is_complete()
  claim every count in 0..=@talk.remarks.size { script.meets_needs(@talk.remarks[..count]) }

pub fn Party.invent(size: TableSize, edit rng: Rng, drilling: Kind? = none) -> Party {
  claim result.diners.size == size
  claim if drilling is some(kind) { practice.drills(result.talk, kind) }

  diners = rng.sample(Diner.all, size)
  seed = rng.next()
  heard = match drilling {
    some(kind) => practice.invent(size, kind, seed)
    none => script.invent(size, seed)
  }

  Party.new(diners, heard, edit rng)
}

// The words are chosen once, so a replay is word for word.
pub fn Party.new(take diners: List<Diner>, take heard: Talk, edit rng: Rng) -> Party {
  require diners.size == heard.orders.size
  proved require heard.is_complete()
  proved require every count in 0..=heard.remarks.size {
    script.meets_needs(heard.remarks[..count])
  }

  var lines = List<Line>(), so_far = Talk.new(diners.size)
  for remark in heard.remarks {
    nods_at: Seat? = if remark.request is :same_as(source, _) { source } else { none }
    choices = wordings(remark, so_far, diners)
    words = opening(remark, so_far) + choices[rng.below(choices.size)] + reason(remark)
    lines.push(Line { seat: remark.seat, nods_at, words })
    so_far.hear(remark)
  }

  Party { diners, talk: heard, lines }
}

pub fn Party.name_at(self, seat: Seat) -> Str { @diners[seat].title }

// A second order has to say that nothing is left of the first.
fn opening(remark: Remark, so_far: Talk) -> Text {
  if remark.request is :amend(_) | :switch_to(_) | :cancel { return "" }
  if so_far.orders[remark.seat] != Order {} { return "Scrap my whole order. " }
  has_canceled = so_far.remarks.any(earlier => earlier.seat == remark.seat)
  if has_canceled { "I will eat after all. " } else { "" }
}

fn wordings(remark: Remark, so_far: Talk, diners: [Diner]) -> List<Text> {
  match remark.request {
    :order(dish, changes) => {
      how = changes.keys().map(change => "{asking(change)}").join(" and ")
      wish = if changes.is_empty() { "{dish.label}" } else { "{dish.label}, {how}" }
      ["I'll have the {wish}.", "The {wish}, please.", "Could I get the {wish}?"]
    }
    :same_as(source, tweak) => {
      other = diners[source]
      but = if tweak is some(difference) { ", but {tweak_words(difference)}" } else { "" }
      [
        "The same as {other.possessive}{but}.",
        "Ooh, I'll have the same as {other.possessive}{but}.",
        "I'll have what {other.title} is having{but}.",
      ]
    }
    :amend(:add(change)) => [
      "Oh, and make mine {asking(change)}.",
      "Sorry, could I have mine {asking(change)}?",
      "I should have said: I'd like mine {asking(change)}.",
    ]
    :amend(:drop(change)) => [
      "On second thought, {withdrawing(change)} for me.",
      "Come to think of it, {withdrawing(change)} for me.",
    ]
    :switch_to(dish) => {
      has_changes = not so_far.orders[remark.seat].changes.is_empty()
      rest = if has_changes { " Keep the rest as it is." } else { "" }
      [
        "Actually, make mine the {dish.label} instead.{rest}",
        "Is it too late to have the {dish.label} instead?{rest}",
      ]
    }
    :cancel => [
      "You know what? Cancel mine. I had a late lunch.",
      "Sorry, cancel mine. I'm not as hungry as I thought.",
      "Please cancel mine. I'll just keep you all company.",
    ]
  }
}

fn reason(remark: Remark) -> Text {
  need = remark.request.dietary_need() else return ""
  match need {
    :no_peanuts | :no_shellfish => " I'm allergic."
    :gluten_free => " I have celiac disease."
    :vegetarian => " I don't eat meat."
    :extra_chili | :extra_egg | :extra_noodles | :no_garlic => panic("that isn't dietary")
  }
}

fn tweak_words(tweak: Tweak) -> Str {
  match tweak {
    :add(change) => asking(change)
    :drop(change) => withdrawing(change)
  }
}

table asking(change: Change) -> Str {
  :no_peanuts    => "without peanuts"
  :no_shellfish  => "without shellfish"
  :gluten_free   => "gluten-free"
  :vegetarian    => "vegetarian"
  :extra_chili   => "with extra chili"
  :extra_egg     => "with extra egg"
  :extra_noodles => "with extra noodles"
  :no_garlic     => "without garlic"
}

table withdrawing(change: Change) -> Str {
  :no_peanuts    => "peanuts are fine"
  :no_shellfish  => "shellfish is fine"
  :gluten_free   => "gluten is fine"
  :vegetarian    => "meat is fine"
  :extra_chili   => "skip the extra chili"
  :extra_egg     => "skip the extra egg"
  :extra_noodles => "skip the extra noodles"
  :no_garlic     => "leave the garlic in"
}
