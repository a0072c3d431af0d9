// One attempt at a plan: the draft so far, the goods that still wait for a turn, and the porters
// who are still free. The planner copies an attempt to try something that it may not keep.
import ./cargo { Lot, Queue }
import ./draft { Draft, DraftLoad }
import ./order { Order }
import ./plan { Reason, Unsent }
import ./relay { Dispatcher }

pub data Attempt { draft: Draft, queue: Queue, dispatcher: Dispatcher }

pub fn Attempt.new(order: Order) -> Attempt {
  Attempt { draft: Draft(order), queue: Queue.of(order), dispatcher: Dispatcher(order) }
}

pub fn Attempt.add_load(edit self, take load: DraftLoad) {
  @queue.remove(load.cargo)
  @draft.add_load(load)
}

pub fn Attempt.leave_behind(edit self, lot: Lot, reason: Reason) {
  @queue.set_aside(lot)
  @draft.unsent.push(Unsent { lot, reason })
}

// Queues all that's neither in a load nor listed as not sent.
pub fn Attempt.refresh_queue(edit self, order: Order) {
  @queue = Queue.of(order)
  for load in @draft.loads { @queue.remove(load.cargo) }
  for unsent in @draft.unsent { @queue.set_aside(unsent.lot) }
}

// Packs all that's neither in a load nor listed as not sent into the loads, as far as it fits, and
// queues the rest.
pub fn Attempt.fill_loads(edit self, order: Order) {
  @refresh_queue(order)
  for at in 0..@draft.loads.size {
    load = @draft.loads[at]
    filled = @queue.fill_up(order, load.cargo, load.room, load.cold_hours, @draft.spare_boxes)
    @draft.replace_cargo(at, filled)
  }
}
