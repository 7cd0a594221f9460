// The vehicles that are at one stop, and the holds that they've been given. This is what keeps a
// hold from reordering them, however wrong the prediction behind it turns out to be.

import ./policy { Seconds }

pub data Hold { from: Seconds, seconds: Seconds }

pub fn Hold.until(self) -> Int { @from + @seconds }

pub data Visit {
  vehicle: Text,
  arrived: Seconds,
  // How long the stop had gone unserved when the vehicle arrived, if that's known.
  gap: Seconds? = none,
  // A vehicle has no hold until its work at the stop is done.
  hold: Hold? = none,
}

// The visits are in order of arrival, and those in the same second are in the order reported.
pub type Queue { pub readonly limit: Seconds, pub readonly visits: List<Visit> }
  claim every visit in @visits {
    if visit.hold is some(hold) { hold.seconds <= @limit and hold.from >= visit.arrived }
  }
  claim every j in 0..@visits.size {
    every i in 0..j { @visits[i].arrived <= @visits[j].arrived }
  }

  // Nobody is held past the time at which a vehicle behind it has been told to leave.
  claim every j in 0..@visits.size {
    every i in 0..j { keeps_order(@visits[i], @visits[j]) }
  }

spec fn keeps_order(front: Visit, back: Visit) -> Bool {
  first = front.hold else return true
  second = back.hold else return true
  first.seconds == 0 or first.from + first.seconds <= second.from + second.seconds
}

pub fn Queue.new(limit: Seconds) -> Queue { Queue { limit, visits: [] } }

// A report may come late, so the newcomer doesn't always go last.
pub fn Queue.enter(edit self, vehicle: Str, arrived: Seconds, gap: Seconds? = none) {
  place = @visits.find_where(visit => visit.arrived > arrived) else @visits.size
  @visits.insert(place, Visit { vehicle, arrived, gap })
}

pub fn Queue.remove(edit self, place: Size) {
  require place < @visits.size

  _ = @visits.remove(place)
}

// The time from which to count a hold that's asked for at `at`. It's later than `at` only if
// another vehicle here has already reported a later time, which shows that `at` has passed.
pub fn Queue.present_time(self, at: Seconds) -> Seconds {
  claim result >= at and @has_reached(result)

  var now = at
  for index, visit in @visits {
    invariant now >= at
    invariant every done in @visits[..index] {
      if done.hold is some(hold) { hold.from <= now }
    }

    if visit.hold is some(hold) { now = max(now, hold.from) }
  }

  now
}

pub spec fn Queue.has_reached(self, now: Int) -> Bool {
  every visit in @visits {
    if visit.hold is some(hold) { hold.from <= now }
  }
}

// The longest that any vehicle in front of `place` still has to hold.
pub fn Queue.wait_for_turn(self, place: Size, now: Seconds) -> Seconds {
  require place < @visits.size
  proved require @has_reached(now)

  claim result <= @limit
  claim every i in 0..place {
    if @visits[i].hold is some(hold) { hold.until() <= now + result }
  }

  claim result == 0 or any i in 0..place {
    @visits[i].hold is some(hold) and hold.until() == now + result
  }

  var wait: Seconds = 0
  for index in 0..place {
    invariant wait <= @limit
    invariant every i in 0..index {
      if @visits[i].hold is some(hold) { hold.until() <= now + wait }
    }

    invariant wait == 0
      or any i in 0..index { @visits[i].hold is some(hold) and hold.until() == now + wait }

    if @visits[index].hold is some(hold) { wait = max(wait, hold.until() - now) }
  }

  wait
}

// Gives a vehicle the hold that's nearest to the one wanted and keeps it in its turn. It waits for
// those that are holding in front of it, and no longer if another has arrived behind it.
pub fn Queue.give_hold(edit self, place: Size, now: Seconds, wanted: Seconds) -> Hold {
  require place < @visits.size and @visits[place].arrived <= now and wanted <= @limit
  proved require @has_reached(now) and @visits[place].hold is none

  wait = @wait_for_turn(place, now)
  is_last = place == @visits.size - 1
  hold = Hold { from: now, seconds: if is_last { max(wait, wanted) } else { wait } }
  @visits[place].hold = hold
  hold
}
