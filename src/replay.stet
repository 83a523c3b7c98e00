// Finds the remarks behind a mistake. A remark is named by its position in the talk.
import ./marking { Fault, Mistake }
import ./menu { Dish }
import ./talk { Remark, Request, Seat }

// What a request does to the part of the speaker's order that a fault is in.
type Bearing = decides | takes_from(Seat) | leaves

fn bearing(request: Request, fault: Fault) -> Bearing {
  match request {
    :order(_, _) | :cancel => :decides
    :same_as(_, some(tweak)) | :amend(tweak) if is_about(tweak, fault) => :decides
    :same_as(source, _) => :takes_from(source)
    :switch_to(_) if fault is :wrong_dish => :decides
    :switch_to(_) | :amend(_) => :leaves
  }
}

fn is_about(tweak: talk.Tweak, fault: Fault) -> Bool {
  change = match tweak {
    :add(named) | :drop(named) => named
  }

  fault == :missed(change) or fault == :unwanted(change)
}

// Returns the remark that decided what the trainee got wrong, and then each copy that carried it to
// the seat of the mistake.
pub fn trail(remarks: [Remark], mistake: Mistake) -> List<Size> {
  var found = List<Size>(), seat = mistake.seat
  for at, remark in reverse remarks {
    if remark.seat != seat { continue }
    match bearing(remark.request, mistake.fault) {
      :decides => return [at] + found
      :takes_from(source) => {
        found.insert(0, at)
        seat = source
      }
      :leaves => {}
    }
  }

  found
}

// Looks for the trap that the drill is about: two diners had the same order, one of them changed
// it, and the trainee changed the other's. Returns the remark that made that change.
pub fn mix_up(remarks: [Remark], mistake: Mistake, typed_dish: Dish?) -> Size? {
  behind = trail(remarks, mistake)
  for at, remark in reverse remarks {
    if remark.seat == mistake.seat or behind.has(at) { continue }
    were_alike = remarks[..=at].any(earlier => is_copy_between(earlier, remark.seat, mistake.seat))
    if were_alike and asks_for(remark.request, mistake.fault, typed_dish) { return at }
  }

  none
}

fn is_copy_between(remark: Remark, a: Seat, b: Seat) -> Bool {
  :same_as(source, _) = remark.request else return false
  (remark.seat, source) == (a, b) or (remark.seat, source) == (b, a)
}

// Whether the request asks for just what the trainee wrongly typed.
fn asks_for(request: Request, fault: Fault, typed_dish: Dish?) -> Bool {
  match request {
    :order(dish, _) | :switch_to(dish) => fault is :wrong_dish and typed_dish == some(dish)
    :cancel => fault is :wrong_dish and typed_dish is none
    :same_as(_, some(tweak)) | :amend(tweak) => match tweak {
      :add(change) => fault == :unwanted(change)
      :drop(change) => fault == :missed(change)
    }
    :same_as(_, none) => false
  }
}
