import ./samples { Sample }
import ./temperature { Reading }

fn history_of(readings: [Reading]) -> History {
  var made = History(60)
  for reading in readings { made.add(reading.pack()) }
  made
}

fn ending_of(readings: List<Reading>) -> Ending { history_of(readings).ending() }

test ending_of {
  [:measured(90), :failed, :measured(90)] => :working
  [:measured(60.001), :failed, :failed]   => :burned_out
  [:measured(61), :off_scale]             => :burned_out
  [:measured(60), :failed]                => :lost
  [:measured(90), :measured(50), :failed] => :lost
  [:measured(55), :off_scale, :failed]    => :lost
  [:off_scale]                            => :lost
}

test "a reading that's off the scale is hot and failed, and is no peak" {
  found = history_of([:measured(-5), :off_scale, :measured(-5), :failed])
  expect found.hot == Occurrences { first: 2, count: 1 } and found.was_off_scale
  expect found.failed == Occurrences { first: 2, count: 2 }
  expect found.peak == Measurement { temperature: -5, frame: 1 }
}

// Every field but the one that only proofs have.
fn History.kept(self) -> Text {
  "{(@warning, @frames, @hot, @failed, @peak, @was_off_scale, @last_working)}"
}

test "wherever readings are split, their two histories join into the whole one" (
  chosen: List<Sample>,
) {
  readings = chosen.map(sample => sample.reading())
  for at in 0..=readings.size {
    var joined = history_of(readings[..at])
    joined.append(history_of(readings[at..]))
    expect joined.kept() == history_of(readings).kept()
  }
}
