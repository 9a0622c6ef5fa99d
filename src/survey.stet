// Sums up one frame's readings, for its caption and its row of the summary.
import ./temperature { Packed, Temperature, is_packed }

pub data Hottest { sensor: Size, temperature: Temperature }

// How many sensors are over the limit, and how many have failed. `hottest` is the first of the
// working ones with the highest reading.
pub data Survey { hot: Int, failed: Int, has_off_scale: Bool, hottest: Hottest? }

spec fn is_hottest(hottest: Hottest?, readings: [Packed]) -> Bool {
  found = hottest else return every reading in readings { not temperature.is_measured(reading) }
  found.sensor < readings.size
    and readings[found.sensor] == found.temperature.units
    and every sensor, reading in readings {
      if temperature.is_measured(reading) {
        reading + Int(sensor < found.sensor) <= found.temperature.units
      }
    }
}

pub simd fn Survey.of(readings: [Packed], limit: Temperature) -> Survey {
  claim result.hot == readings.count(reading => reading > limit.units)
  claim result.failed == readings.count(reading => not temperature.is_measured(reading))
  claim if every reading in readings { is_packed(reading) } {
    result.has_off_scale == readings.has(temperature.packed_off_scale)
      and is_hottest(result.hottest, readings)
  }

  units = i32(limit.units)
  var hot = 0, failed = 0, highest = temperature.packed_failed, highest_working = highest
  for at, reading in readings {
    invariant every earlier in readings[..at] {
      earlier <= highest and (earlier <= highest_working or not temperature.is_measured(earlier))
    }

    invariant highest == temperature.packed_failed or readings[..at].has(highest)
    invariant highest_working == temperature.packed_failed
      or temperature.is_measured(highest_working)

    is_working = temperature.is_measured(reading)
    hot += Int(reading > units)
    failed += Int(not is_working)
    highest = max(highest, reading)
    highest_working =
      max(highest_working, if is_working { reading } else { temperature.packed_failed })
  }

  hottest = temperature.unpack(highest_working).temperature().map(found => {
    Hottest { sensor: readings.find(highest_working) else panic("it was read"), temperature: found }
  })

  Survey { hot, failed, has_off_scale: highest == temperature.packed_off_scale, hottest }
}
