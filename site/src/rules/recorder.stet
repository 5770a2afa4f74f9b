// How the recorder is shared between the instruments. All amounts of data are whole megabits.
import json { Json }

pub table Instrument | label: Str     | usual_rate: Int {
  camera             | "Camera"       | 40
  spectrometer       | "Spectrometer" | 20
  radar              | "Radar"        | 15
  weather            | "Weather"      | 3
}

pub Instrument is Json

pub const recorder_size = 24_000

pub type Capacity = Int where 0 <= it <= recorder_size

pub data Partition is Json { key instrument: Instrument, capacity: Capacity }

// The partitions are in order of priority, so the first is drained first.
pub type Recorder { pub readonly partitions: List<Partition> }
  // Each instrument has exactly one partition, and together they make up the whole recorder.
  claim @partitions.size == 4
  claim every instrument in Instrument.all {
    @partitions.count(it => it.instrument == instrument) == 1
  }
  claim @partitions.sum(it => it.capacity) == recorder_size

pub Recorder is Json

pub fn Recorder.new() -> Recorder {
  Recorder {
    partitions: [
      Partition { instrument: :weather, capacity: 3000 },
      Partition { instrument: :camera, capacity: 10_000 },
      Partition { instrument: :spectrometer, capacity: 6000 },
      Partition { instrument: :radar, capacity: 5000 },
    ],
  }
}

// Returns where an instrument's partition is in the order, counting from 0.
pub fn Recorder.rank(self, instrument: Instrument) -> Size {
  claim never panics
  claim result < @partitions.size and @partitions[result].instrument == instrument

  @partitions.find_where(it => it.instrument == instrument) else panic("a partition is missing")
}

pub fn Recorder.reorder(edit self, from: Size, to: Size) {
  require from < @partitions.size and to < @partitions.size
  claim @partitions[to] == old @partitions[from]
  claim @partitions.without(to) == (old @partitions).without(from)

  moved = @partitions.remove(from)
  @partitions.insert(to, moved)
}

// Gives the partition at `rank` more room at the cost of the next one, or less if `amount` is
// negative. It stops when either has none left.
pub fn Recorder.move_boundary(edit self, rank: Size, amount: Int) {
  require rank + 1 < @partitions.size
  claim every at, was in old @partitions {
    @partitions[at].instrument == was.instrument
      and (at == rank or at == rank + 1 or @partitions[at].capacity == was.capacity)
  }

  // It moves all that was asked for, unless the partition that gives has run out.
  spec wanted = (old @partitions)[rank].capacity + amount
  claim @partitions[rank].capacity == wanted
    or (wanted < 0 and @partitions[rank].capacity == 0)
    or (wanted > @partitions[rank].capacity and @partitions[rank + 1].capacity == 0)

  moved = amount.clamp(-@partitions[rank].capacity, @partitions[rank + 1].capacity)
  @partitions[rank].capacity += moved
  @partitions[rank + 1].capacity -= moved
}
