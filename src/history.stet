// What one sensor did over a stretch of frames. Two stretches' histories join into one, so that
// each core can read its own part of a log.
import ./temperature { Packed, Temperature }

// The frames in which something was so.
pub data Occurrences { first: Size? = none, count: Size = 0 }

// A working reading, and the frame that has it.
pub data Measurement { temperature: Temperature, frame: Size }

pub type Ending = working | burned_out | lost

// Frames count from 1, at the start of the stretch.
pub type History {
  pub readonly warning: Temperature,
  pub readonly frames: Size = 0,
  pub readonly hot: Occurrences = Occurrences {},
  pub readonly failed: Occurrences = Occurrences {},
  pub readonly peak: Measurement? = none,
  pub readonly was_off_scale: Bool = false,
  last_working: Measurement? = none,
}

pub fn History.new(warning: Temperature) -> History { History { warning } }

// Adds the next frame's reading.
pub inline fn History.add(edit self, reading: Packed) {
  @frames += 1
  if reading > @warning.units { @hot.add(@frames) }
  if reading == temperature.packed_off_scale { @was_off_scale = true }
  if temperature.is_measured(reading) {
    found = Measurement { temperature: temperature.Degrees.units(reading), frame: @frames }
    if found.beats(@peak) { @peak = found }
    @last_working = found
  } else {
    @failed.add(@frames)
  }
}

// Adds the stretch that comes next.
pub fn History.append(edit self, later: History) {
  require later.warning == @warning

  @hot.append(later.hot, @frames)
  @failed.append(later.failed, @frames)
  if later.peak is some(found) and found.beats(@peak) { @peak = found.after(@frames) }
  if later.last_working is some(found) { @last_working = found.after(@frames) }
  if later.was_off_scale { @was_off_scale = true }
  @frames += later.frames
}

pub fn History.ending(self) -> Ending {
  match @last_working {
    some(last) if last.frame == @frames => :working
    some(last) if last.temperature > @warning => :burned_out
    else => :lost
  }
}

// The reading that the map of peaks draws for this sensor. Only one that's off the scale gets both
// a ring and a cross, so that stands for any sensor that has been hot and has failed.
pub fn History.shown(self) -> Packed {
  if @failed.count == 0 { return @highest() }
  if @hot.count > 0 { temperature.packed_off_scale } else { temperature.packed_failed }
}

// A reading that's off the scale is above any other, and a failed one is below.
pub fn History.highest(self) -> Packed {
  if @was_off_scale { return temperature.packed_off_scale }
  if @peak is some(peak) { i32(peak.temperature.units) } else { temperature.packed_failed }
}

fn Occurrences.add(edit self, frame: Size) {
  if @first is none { @first = frame }
  @count += 1
}

fn Occurrences.append(edit self, later: Occurrences, frames_before: Size) {
  if @first is none and later.first is some(frame) { @first = frames_before + frame }
  @count += later.count
}

// A tie goes to the earlier one.
fn Measurement.beats(self, earlier: Measurement?) -> Bool {
  peak = earlier else return true
  @temperature > peak.temperature
}

fn Measurement.after(self, frames_before: Size) -> Measurement {
  Measurement { ..self, frame: frames_before + @frame }
}
