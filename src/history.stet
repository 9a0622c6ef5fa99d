// What one sensor did over a stretch of frames. Two stretches' histories join into one, so that
// each core can read its own part of a log.
import ./temperature { Packed, Temperature, is_measured }

// The frames in which something was so.
pub data Occurrences { first: Size? = none, count: Size = 0 }

// A working reading, and the frame that has it.
pub data Measurement { temperature: Temperature, frame: Size }

pub type Ending = working | burned_out | lost

// Frames count from 1, at the start of the stretch. The readings themselves aren't kept.
pub type History {
  pub readonly readings: ProofOnly<List<Packed>> = proof_only([]),
  pub readonly warning: Temperature,
  pub readonly frames: Size = 0,
  pub readonly hot: Occurrences = Occurrences {},
  pub readonly failed: Occurrences = Occurrences {},
  pub readonly peak: Measurement? = none,
  pub readonly was_off_scale: Bool = false,
  last_working: Measurement? = none,
}
  claim @frames == @readings.size
  claim @hot.count == @readings.count(reading => reading > @warning.units)
  claim is_frame_at(@hot.first, @readings.find_where(reading => reading > @warning.units))
  claim @failed.count == @readings.count(reading => not is_measured(reading))
  claim is_frame_at(@failed.first, @readings.find_where(reading => not is_measured(reading)))
  claim is_peak(@peak, @readings)
  claim @was_off_scale == @readings.has(temperature.packed_off_scale)
  claim is_last_working(@last_working, @readings)

spec fn is_frame_at(frame: Size?, index: Int?) -> Bool {
  at = index else return frame is none
  frame is some(number) and number == at + 1
}

spec fn Measurement.is_in(self, readings: [Packed]) -> Bool {
  1 <= @frame <= readings.size and readings[@frame - 1] == @temperature.units
}

// No working reading is higher, and no earlier one is as high.
spec fn is_peak(peak: Measurement?, readings: [Packed]) -> Bool {
  found = peak else return every reading in readings { not is_measured(reading) }
  found.is_in(readings) and every at, reading in readings {
    if is_measured(reading) {
      reading + Int(at + 1 < found.frame) <= found.temperature.units
    }
  }
}

spec fn is_last_working(last: Measurement?, readings: [Packed]) -> Bool {
  found = last else return every reading in readings { not is_measured(reading) }
  found.is_in(readings) and every at in found.frame..readings.size { not is_measured(readings[at]) }
}

pub fn History.new(warning: Temperature) -> History {
  claim result.warning == warning and result.readings.size == 0

  History { warning }
}

// Adds the next frame's reading.
pub inline fn History.add(edit self, reading: Packed) {
  claim @readings == old @readings + [reading] and @warning == old @warning

  @readings = proof_only(@readings + [reading])
  @frames += 1
  if reading > @warning.units { @hot.add(@frames) }
  if reading == temperature.packed_off_scale { @was_off_scale = true }
  if is_measured(reading) {
    found = Measurement { temperature: temperature.Degrees.units(reading), frame: @frames }
    if found.beats(@peak) { @peak = found }
    @last_working = found
  } else {
    @failed.add(@frames)
  }
}

// Adds the stretch that comes next.
pub fn History.append(edit self, later: History) {
  require later.warning == @warning
  claim @readings == old @readings + later.readings and @warning == old @warning

  @readings = proof_only(@readings + later.readings)
  @hot.append(later.hot, @frames)
  @failed.append(later.failed, @frames)
  if later.peak is some(found) and found.beats(@peak) { @peak = found.after(@frames) }
  if later.last_working is some(found) { @last_working = found.after(@frames) }
  if later.was_off_scale { @was_off_scale = true }
  @frames += later.frames
}

pub fn History.ending(self) -> Ending {
  claim (result is :working) == (@readings.last() is some(last) and is_measured(last))
  claim if result is not :working {
    (result is :burned_out)
      == (@readings.find_last_where(reading => is_measured(reading)) is some(at)
        and @readings[at] > @warning.units)
  }

  match @last_working {
    some(last) if last.frame == @frames => :working
    some(last) if last.temperature > @warning => :burned_out
    else => :lost
  }
}

// Drawing `shown` in place of a reading loses no ring, and gives no temperature that's lower or
// that the reading doesn't have.
pub spec fn hides_no_heat(shown: Packed, reading: Packed, warning: Temperature) -> Bool {
  (if reading > warning.units { shown > warning.units })
    and (if is_measured(shown) { is_measured(reading) and reading <= shown })
}

// The reading that the map of peaks draws for this sensor. Only one that's off the scale gets both
// a ring and a cross, so that stands for any sensor that has been hot and has failed.
pub fn History.shown(self) -> Packed {
  claim (result > @warning.units) == @readings.any(reading => reading > @warning.units)
  claim if @frames > 0 {
    is_measured(result) == @readings.all(reading => is_measured(reading))
  }

  claim if is_measured(result) { @readings.has(result) }
  claim every reading in @readings { hides_no_heat(result, reading, @warning) }

  if @failed.count == 0 { return @highest() }
  if @hot.count > 0 { temperature.packed_off_scale } else { temperature.packed_failed }
}

// A reading that's off the scale is above any other, and a failed one is below.
pub fn History.highest(self) -> Packed {
  claim (result == temperature.packed_off_scale) == @readings.has(temperature.packed_off_scale)
  claim @frames == 0 or @readings.has(result)
  claim every reading in @readings { reading <= result }

  if @was_off_scale { return temperature.packed_off_scale }
  if @peak is some(peak) { i32(peak.temperature.units) } else { temperature.packed_failed }
}

fn Occurrences.add(edit self, frame: Size) {
  if @first is none { @first = frame }
  @count += 1
}

fn Occurrences.append(edit self, later: Occurrences, frames_before: Size) {
  if @first is none and later.first is some(frame) { @first = frames_before + frame }
  @count += later.count
}

// A tie goes to the earlier one.
fn Measurement.beats(self, earlier: Measurement?) -> Bool {
  peak = earlier else return true
  @temperature > peak.temperature
}

fn Measurement.after(self, frames_before: Size) -> Measurement {
  Measurement { ..self, frame: frames_before + @frame }
}
