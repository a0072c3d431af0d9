// Books one load for the package that's first in the queue, or says why there's none.
import ./attempt { Attempt }
import ./cargo { Cargo, SpareBoxes, weight_of }
import ./draft { DraftLoad }
import ./order { BoxId, ColdBox, Item, Order }
import ./plan { Reason }
import ./relay { Need, Pace, Relay }
import ./units { Kg, gram }

// A package to find a relay for, with one kind of box if it's chilled, and the spare boxes that its
// load may take.
type Request { weight: Kg, cold_hours: Int?, boxes: SpareBoxes }

// One way to send the load.
type Choice { relay: Relay, cargo: Cargo }

// `gave_up` says that a search met its limit, so there may be more.
type Choices { all: List<Choice> = [], gave_up: Bool = false }

// Looks for a load during one turn. Its methods return whether they booked one.
pub type Booker {
  pace: Pace,
  usual: List<Request> = [],  // the requests that some relay can lift with no rest moved
  heavy: List<Request> = [],  // the others
  gave_up: Bool = false,      // whether a search for a relay has met its limit
}

pub fn Booker.new(order: Order, attempt: Attempt, item: Item, pace: Pace) -> Booker {
  boxes = attempt.draft.spare_boxes
  if not item.is_chilled {
    request = Request { weight: item.weight, cold_hours: none, boxes }
    return if item.weight <= attempt.dispatcher.usual_limit {
      Booker { pace, usual: [request] }
    } else {
      Booker { pace, heavy: [request] }
    }
  }

  var booker = Booker { pace }
  for box in boxes_that_hold(order, boxes, item) {
    request = Request { weight: item.weight + box.empty_weight, cold_hours: box.cold_hours, boxes }
    if request.weight <= attempt.dispatcher.usual_limit {
      booker.usual.push(request)
    } else {
      booker.heavy.push(request.with_no_box_lighter_than(order, box))
    }
  }

  // The lightest box leaves the widest choice of others, and comes first so that it wins a tie.
  booker.heavy.sort_by(request => request.weight)
  booker
}

fn boxes_that_hold(order: Order, spare_boxes: SpareBoxes, item: Item) -> List<read ColdBox> {
  from order

  var boxes = List<read ColdBox>()
  for kind: BoxId, box in order.boxes {
    if spare_boxes[kind] > 0 and box.holds >= item.weight { boxes.push(box) }
  }

  boxes
}

// Rule 9: a load keeps to boxes that need the rests that were moved for it.
fn Request.with_no_box_lighter_than(take self, order: Order, lightest: ColdBox) -> Request {
  for kind: BoxId, box in order.boxes {
    if box.empty_weight < lightest.empty_weight { @boxes[kind] = 0 }
  }

  self
}

pub fn Booker.book(edit self, order: Order, edit attempt: Attempt) -> Bool {
  @book_with_usual_rests(order, edit attempt) or @book_as_last_resort(order, edit attempt)
}

pub fn Booker.book_with_usual_rests(edit self, order: Order, edit attempt: Attempt) -> Bool {
  found = @usual.map(request => find_choices(order, edit attempt, request, @pace))
  @book_best(order, edit attempt, found)
}

// Moves rests if that helps. Then, if a search has given up, it tries shorter cold lives.
pub fn Booker.book_as_last_resort(edit self, order: Order, edit attempt: Attempt) -> Bool {
  found = @heavy.map(request => find_choices(order, edit attempt, request, @pace))
  if @book_best(order, edit attempt, found) { return true }
  if not @gave_up { return false }

  for requests in [@usual, @heavy] {
    shorter = requests.map(request => find_with_shorter_life(order, edit attempt, request, @pace))
    if @book_best(order, edit attempt, shorter) { return true }
  }

  false
}

fn Booker.book_best(
  edit self,
  order: Order,
  edit attempt: Attempt,
  take found: List<Choices>,
) -> Bool {
  var choices = List<Choice>()
  for each in take found {
    if each.gave_up { @gave_up = true }
    choices.append(take each.all)
  }

  Choice { relay, cargo } = best_choice(order, choices, @pace) else return false
  trips = attempt.dispatcher.book(order, relay)
  attempt.add_load(DraftLoad {
    cargo,
    trips,
    arrival: relay.arrival,
    cold_hours: relay.cold_hours(order),
    room: relay.room,
    rests_moved_above: relay.rests_moved_above,
  })

  true
}

// A relay carries only what its weakest porter can, so a later or dearer one may be better value.
// This finds ever stronger ones, and packs a cargo for each.
fn find_choices(order: Order, edit attempt: Attempt, request: Request, pace: Pace) -> Choices {
  var all = List<Choice>(), need = Need.of(request.weight)
  loop {
    found = match request.cold_hours {
      some(hours) => attempt.dispatcher.find_cold(order, need, hours)
      none => attempt.dispatcher.find(order, need, pace)
    }

    relay = found.relay else return Choices { all, gave_up: found.gave_up }
    need.room = relay.room + gram
    cargo = attempt.queue.pack(order, relay.room, relay.cold_hours(order), request.boxes)
    all.push(Choice { relay, cargo })
  }
}

// Days to spare give the search more chains to try, so it can give up on a box and yet succeed for
// a worse one. These are the choices for the longest cold life under the box's own that has any.
fn find_with_shorter_life(
  order: Order,
  edit attempt: Attempt,
  request: Request,
  pace: Pace,
) -> Choices {
  cold_hours = request.cold_hours else return Choices {}

  // Every cold life starts with this search, so it would be given up on for each of them.
  attempt.dispatcher.forget_searches()
  if not attempt.dispatcher.has_relay_for(order, request.weight) { return Choices {} }

  for days in reverse 1..cold_hours / 24 {
    attempt.dispatcher.forget_searches()
    found = find_choices(order, edit attempt, Request { ..request, cold_hours: 24 * days }, pace)

    // If every chain was tried, there's none for a shorter life either.
    if not found.all.is_empty() or not found.gave_up { return found }
  }

  Choices {}
}

// Chooses the lowest cost for each kilogram, where lateness is measured from the quickest choice.
// Unless it's hurried, a fuller cold box comes before that, since there may be no box for the rest.
fn best_choice(order: Order, choices: [Choice], pace: Pace) -> Choice? {
  soonest = try choices.map(choice => choice.relay.arrival).min()
  choices.min_by(choice => {
    cost = pace.cost(choice.relay.arrival - soonest, choice.relay.porter_days)
    in_first_box = choice.cargo.boxes.first().map(box => weight_of(order, box.lots)) else 0
    cost_per_kg = F64(cost) / F64(weight_of(order, choice.cargo.lots()))
    (if pace == :hurried { 0 } else { -in_first_box.units }, cost_per_kg)
  })
}

pub fn why_unsent(order: Order, edit attempt: Attempt, item: Item) -> Reason {
  most = attempt.dispatcher.heaviest_load() else return :no_relay
  if item.weight > most { return :too_heavy(most) }
  if not item.is_chilled { return :out_of_time }
  if not order.boxes.any(box => box.holds >= item.weight) { return :no_box }
  spare = boxes_that_hold(order, attempt.draft.spare_boxes, item)
  with_box = spare.map(box => item.weight + box.empty_weight)
  lightest = with_box.min() else return :boxes_used_up
  if lightest > most { return :too_heavy(most) }

  // A heavier box may have a relay where a lighter one has none, since rests can be moved for it.
  has_relay = with_box.any(weight => attempt.dispatcher.has_relay_for(order, weight))
  if has_relay { :too_slow } else { :out_of_time }
}
