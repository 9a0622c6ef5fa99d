// What each sensor did over a whole test. The memory that it takes depends on the number of
// sensors, and not on the length of the log.
import cores
import ./history { History }
import ./log/frames { Frame }
import ./log/log_file { Batch, LogFile }
import ./temperature { Packed, Temperature }

// The histories are in the order of the mesh's sensors. `times` has just the frames that they name.
pub type Overview {
  pub readonly histories: List<History>,
  frames: Size = 0,
  times: Map<Size, Text> = Map(),
}

// Some frames that follow one another, with the time of each.
data Stretch { histories: List<History>, times: List<Text> = [] }

// Stretches are joined one at a time, so each has to be far more work to read than to join.
const batches_per_stretch = 16

// Reads every frame, on all cores. Fails if the log is no longer the one that was checked.
pub fn Overview.of(log: LogFile, sensors: Size, warning: Temperature) -> Overview {
  blank = List.filled(sensors, History(warning))
  cores.fold(
    log.batches.chunks(batches_per_stretch).list(),
    :in_order,
    Overview { histories: blank },
    batches => read_stretch(log, batches, blank),
    (edit whole, take stretch) => whole.append(stretch),
  )
}

fn read_stretch(log: LogFile, batches: [Batch], blank: [History]) -> Stretch {
  var stretch = Stretch { histories: blank }, buffer = List<u8>()
  for batch in batches {
    log.each_frame(batch, edit buffer, (_, frame) => stretch.add(frame))
  }

  stretch
}

fn Stretch.add(edit self, frame: Frame) {
  require frame.readings.size == @histories.size
  claim @histories.size == old @histories.size and every sensor, past in @histories {
    past.readings == (old @histories)[sensor].readings + [frame.readings[sensor]]
  }

  for sensor, reading in frame.readings { @histories[sensor].add(reading) }
  @times.push(frame.time)
}

fn Overview.append(edit self, later: Stretch) {
  require later.histories.size == @histories.size
  claim @histories.size == old @histories.size and every sensor, past in @histories {
    past.readings == (old @histories)[sensor].readings + later.histories[sensor].readings
  }

  for sensor, next in later.histories { @histories[sensor].append(next) }
  var times = Map<Size, Text>()
  for past in @histories {
    for named in [past.hot.first, past.peak?.frame, past.failed.first] {
      if named is some(frame) and not times.has(frame) {
        times[frame] = if frame <= @frames {
          @time_of(frame)
        } else {
          later.times[frame - @frames - 1]
        }
      }
    }
  }

  @times = times
  @frames += later.times.size
}

// The frame has to be one in which some sensor was first hot, had its peak or first failed.
pub fn Overview.time_of(self, frame: Size) -> Str {
  @times.get(frame) else panic("a history names this frame")
}

// Returns the sensors in the table's order. The sort is stable, so the mesh's order settles the
// rest.
pub fn Overview.ranking(self) -> List<Int> {
  List.filled_by(@histories.size, sensor => sensor).sorted_by(sensor => {
    (first_hot, peak) = (@histories[sensor].hot.first, @histories[sensor].peak)
    (first_hot is none, first_hot else 0, peak is none, -(peak?.temperature.units else 0))
  })
}

// Returns each frame in which a sensor was first hot or first failed, and the first with the
// highest peak. They're in no order, and may repeat.
pub fn Overview.frames_that_matter(self) -> List<Int> {
  claim every past in @histories {
    (if past.hot.first is some(frame) { result.has(frame) })
      and (if past.failed.first is some(frame) { result.has(frame) })
  }

  var frames = List<Int>()
  for past in @histories {
    if past.hot.first is some(frame) { frames.push(frame) }
    if past.failed.first is some(frame) { frames.push(frame) }
  }

  peaks = @histories.filter_map(past => past.peak)
  if peaks.min_by(peak => (-peak.temperature.units, peak.frame)) is some(highest) {
    frames.push(highest.frame)
  }

  frames
}

// The map of peaks is drawn from `shown`. Its caption's maximum comes from `highest`, since the map
// doesn't show the peak of a sensor that failed.
pub data Peaks { frames: Size, shown: List<Packed>, highest: List<Packed> }

pub fn Overview.peaks(self) -> Peaks {
  claim result.shown.size == @histories.size and every sensor, past in @histories {
    every reading in past.readings {
      history.hides_no_heat(result.shown[sensor], reading, past.warning)
    }
  }

  Peaks {
    frames: @frames,
    shown: @histories.map(past => past.shown()),
    highest: @histories.map(past => past.highest()),
  }
}
