// The link from the shuttles to their dispatcher, which may lose a report or deliver it late.

import headway { Seconds }
import random

pub type Event = arrived | ready | departed(Size?)
pub data Report { shuttle: Text, stop: Size, at: Seconds, event: Event, is_full: Bool = false }

// The defaults deliver every report at once.
pub data Reception {
  // The share of the reports that are lost.
  loss: F64 = 0.0,
  max_delay: Seconds = 0,
}

data Sent { report: Report, due: Int }

pub type Radio { reception: Reception, rng: random.Rng, in_flight: List<Sent> = [] }

// It has its own random numbers, so that the reception doesn't change the riders or the traffic.
pub fn Radio.new(seed: Int, reception: Reception) -> Radio {
  Radio { reception, rng: random.stream(seed, 1) }
}

// One shuttle's reports stay in order, but another's may overtake them.
pub fn Radio.send(edit self, take report: Report) {
  if @rng.chance(@reception.loss) { return }
  previous = @in_flight.last_where(sent => sent.report.shuttle == report.shuttle)?.due else 0
  due = max(report.at + @rng.between(0, @reception.max_delay), previous)
  @in_flight.push(Sent { report, due })
}

// The next report that has got through by now.
pub fn Radio.receive(edit self, now: Seconds) -> Report? {
  @in_flight.remove(try @in_flight.find_where(sent => sent.due <= now)).report
}
