// Turns the losses at each instant into periods of lost traffic.
import bitset { BitSet }
import ./flows { Fan, Flows, merge_sources, pair_count }
import ./traffic { Cause, Losses }
import ./wiring { Id }

// All the traffic that began to be lost at one time and stopped at another, for the same cause. It
// has no end if the loss outlasts the run.
pub data Period { start: Duration, end: Duration?, cause: Cause, flows: List<Flows> }

pub fn Period.pair_count(self) -> Int { pair_count(@flows) }

data Outage {
  source: Id,
  destinations: BitSet,
  cause: Cause,
  start: Duration,
  end: Duration? = none,
}

pub type OutageLog { open: Map<(Id, Cause), List<Outage>> = Map(), ended: List<Outage> = [] }

pub fn OutageLog.new() -> OutageLog { OutageLog {} }

// Notes a rack's losses, which last until the next call for that rack.
pub fn OutageLog.record(edit self, at: Duration, source: Id, lost: Losses) {
  for cause in Cause.all { @update(source, cause, lost.by(cause), at) }
}

fn OutageLog.update(edit self, source: Id, cause: Cause, lost: BitSet, at: Duration) {
  var newly_lost = copy lost
  edit open = @open.get_or_insert((source, cause), [])
  for edit outage in open {
    if not lost.has_all(outage.destinations) {
      var recovered = copy outage.destinations
      recovered.remove_all(lost)
      @ended.push(Outage { source, destinations: recovered, cause, start: outage.start, end: at })
      outage.destinations.retain_all(lost)
    }

    newly_lost.remove_all(outage.destinations)
  }

  open.retain(outage => not outage.destinations.is_empty())
  if not newly_lost.is_empty() {
    open.push(Outage { source, destinations: newly_lost, cause, start: at })
  }
}

// Returns the periods in order of their start, and then of their end.
pub fn OutageLog.periods(self) -> List<Period> {
  var outages = @ended + @open.values().flat_map(open => copy open)
  outages.sort_by(
    outage => (
      outage.start,
      outage.end is none,
      outage.end else 0s,
      Int(outage.cause),
      outage.source,
    )
  )
  var periods = List<Period>()
  for together in outages.chunks_by(outage => (outage.start, outage.end, outage.cause)) {
    first = together[0]
    periods.push(Period {
      start: first.start,
      end: first.end,
      cause: first.cause,
      flows: merge_sources(together.map(outage => Fan {
        source: outage.source,
        destinations: outage.destinations,
      })),
    })
  }

  periods
}
