// Decides when each group's door opens and closes. It knows a group by its index in the layout,
// and knows whether anybody of that group is waiting or inside, but not who.

import ./plan { Layout }

// When something happens if nothing has been scheduled. This time never counts as having come.
const unscheduled = MonotonicTime.distant_future()

// Groups that wait form a line, in which a lower place is further ahead.
type Wait { place: Int }

type Phase = closed | waiting(Wait) | open

type Door { phase: Phase = :closed, is_occupied: Bool = false, last_exit: MonotonicTime? = none }

internal type Doors {
  layout: Layout,
  doors: List<Door>,
  next_place: Int = 0,

  // The latest time that any call was given.
  pub readonly now: MonotonicTime = MonotonicTime.distant_past(),
}

internal fn Doors.new(take layout: Layout) -> Doors {
  Doors { doors: List.filled(layout.timings.size, Door {}), layout }
}

internal fn Doors.is_open(self, group: Int) -> Bool { @doors[group].phase is :open }

internal fn Doors.is_waiting(self, group: Int) -> Bool { @doors[group].phase is :waiting(_) }

// An earlier time than the last one counts as the last one, so an exit is never dated before its
// entry, and a clearing time can only be made longer.
internal fn Doors.set_time(edit self, now: MonotonicTime) { @now = max(@now, now) }

// Somebody has come to the group's door. They go in if it's open, and otherwise the group waits.
internal fn Doors.arrive(edit self, group: Int) {
  match @doors[group].phase {
    :open => @doors[group].is_occupied = true
    :waiting(_) => {}
    :closed => {
      @doors[group].phase = :waiting(Wait { place: @next_place })
      @next_place += 1
    }
  }
}

// The last of the group's occupants has left.
internal fn Doors.vacate(edit self, group: Int) {
  @doors[group].is_occupied = false
  @doors[group].last_exit = @now
}

// The last of the group's waiters has given up.
internal fn Doors.stop_waiting(edit self, group: Int) {
  require @is_waiting(group)

  @doors[group].phase = :closed
}

// Opens and closes every door whose time has come. A group whose door opens goes in at once.
internal fn Doors.settle(edit self) {
  @close_due_doors()
  if @open_due_doors() { @close_due_doors() }
}

// When a door will next open or close, if nobody comes or goes before then.
internal fn Doors.next_change(self) -> MonotonicTime? {
  var earliest = unscheduled
  for group in 0..@doors.size {
    earliest = min(earliest, min(@opens_at(group), @closes_at(group)))
  }

  if earliest < unscheduled { earliest } else { none }
}

fn Doors.has_come(self, time: MonotonicTime) -> Bool { time <= @now and time < unscheduled }

fn Doors.close_due_doors(edit self) {
  for group in 0..@doors.size {
    if @has_come(@closes_at(group)) { @doors[group].phase = :closed }
  }
}

// Returns true if any door opened.
fn Doors.open_due_doors(edit self) -> Bool {
  var has_opened = false
  for group in 0..@doors.size {
    if @has_come(@opens_at(group)) {
      @doors[group].phase = :open
      @doors[group].is_occupied = true
      has_opened = true
    }
  }

  has_opened
}

// A door closes only for a conflicting group that's waiting.
fn Doors.closes_at(self, group: Int) -> MonotonicTime {
  if not @is_open(group) { return unscheduled }
  for rival in 0..@doors.size {
    if @is_waiting(rival) and @layout.conflicts(group, rival) { return @now }
  }

  unscheduled
}

// A waiting group's door opens once every conflicting group is out of its way, and has cleared.
fn Doors.opens_at(self, group: Int) -> MonotonicTime {
  :waiting(wait) = @doors[group].phase else return unscheduled
  var all_clear = MonotonicTime.distant_past()
  for rival, door in @doors {
    clearing = @layout.clearing(rival, group) else continue
    if door.is_occupied or door.phase is :open { return unscheduled }
    if door.phase is :waiting(other) and other.place < wait.place { return unscheduled }
    if door.last_exit is some(exit) { all_clear = max(all_clear, exit + clearing) }
  }

  all_clear
}
