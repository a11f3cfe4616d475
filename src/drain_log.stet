// Keeps track of which parts are drained, and in what order.
import ./faults { Fault }
import ./wiring { Part }

// The parts that are drained, each with the number of its latest drain.
pub type DrainLog { latest: Map<Part, Int> = Map(), count: Int = 0 }

pub fn DrainLog.new() -> DrainLog { DrainLog {} }

pub fn DrainLog.record(edit self, fault: Fault) {
  match fault.action {
    :drain => {
      @count += 1
      @latest[fault.part] = @count
    }
    :undrain => @latest.swap_remove(fault.part)
    :failure | :repair => {}
  }
}

// Returns the drained parts, in the order of their latest drains.
pub fn DrainLog.parts(self) -> List<Part> { @latest.keys().sorted_by(part => @latest[part]) }
