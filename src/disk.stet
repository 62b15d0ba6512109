// A simulated disk with a volatile write cache. The disk may move a cached write to the medium at
// any time and in any order, and only a flush makes it move them all.
import ./protocol { EventId }

pub type State =
  | unwritten
  | timed_out  // Nobody knows what became of its attempts so far, and no flush vouches for them.
  | cached
  | durable

// What a power cut leaves of a write on the medium.
pub type Trace = absent | torn | whole

pub spec fn State.can_leave(self, trace: Trace) -> Bool {
  match self {
    :unwritten => trace == :absent
    :timed_out | :cached => true
    :durable => trace == :whole
  }
}

// What became of a write when the power failed.
pub table Fate | label: Str {
  flushed      | "flushed"
  landed       | "on disk, though not flushed"
  lost         | "lost from the cache"
  unwritten    | "not yet written"
}

// `cache` lists the cached writes, so that a flush needn't look at the rest.
pub type SimulatedDisk { pub readonly states: List<State>, cache: List<EventId> }
  claim every write, state in @states {
    if state == :cached {
      any entry in @cache { entry == write }
    }
  }
  claim every write in @cache { write < @states.size and @states[write] == :cached }

pub fn SimulatedDisk.new(event_count: Size) -> SimulatedDisk {
  SimulatedDisk { states: List.filled(event_count, State.unwritten), cache: [] }
}

// Sends an attempt that isn't the write's last.
pub fn SimulatedDisk.time_out(edit self, write: EventId) {
  require @states.get(write) is some(:unwritten | :timed_out)

  @states[write] = :timed_out
}

pub fn SimulatedDisk.write(edit self, write: EventId) {
  @states[write] = :cached
  @cache.push(write)
}

pub fn SimulatedDisk.flush(edit self) {
  claim @states.size == (old @states).size
  claim every write, state in old @states {
    @states[write] == if state == :cached { State.durable } else { state }
  }

  for write in @cache { @states[write] = :durable }
  @cache.clear()
}

// Cuts the power when every write that has been sent, except `straggler`, has reached the medium.
pub fn SimulatedDisk.cut_power(self, straggler: EventId) -> List<Fate> {
  List.filled_by(@states.size, write => match @states[write] {
    :unwritten => Fate.unwritten
    :timed_out => if write == straggler { Fate.unwritten } else { Fate.landed }
    :cached => if write == straggler { Fate.lost } else { Fate.landed }
    :durable => Fate.flushed
  })
}

test "a power cut only loses a write that's still in the cache" {
  var disk = SimulatedDisk(4)
  disk.write(0)
  disk.flush()
  disk.write(1)
  disk.write(2)
  expect disk.cut_power(1) == [:flushed, :lost, :landed, :unwritten]
  expect disk.cut_power(each(0, 3)) == [:flushed, :landed, :landed, :unwritten]
}

test "no flush vouches for an attempt that timed out" {
  var disk = SimulatedDisk(2)
  disk.time_out(0)
  disk.flush()
  expect disk.cut_power(0) == [:unwritten, :unwritten]
  expect disk.cut_power(1) == [:landed, :unwritten]

  disk.write(0)
  expect disk.cut_power(0) == [:lost, :unwritten]
  disk.flush()
  expect disk.cut_power(0) == [:flushed, :unwritten]
}
