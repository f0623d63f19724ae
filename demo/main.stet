// A program that uses the package. It keeps a year of temperatures, one for each minute, in as few
// bits as they need.

import odd_widths { SignedArray }

const minutes_per_day = 24 * 60

// Makes up a reading in tenths of a degree, which is highest at noon and in the middle of the year.
fn temperature(minute: Int) -> Int {
  from_noon = (minute % minutes_per_day - minutes_per_day / 2).abs()
  from_summer = (minute / minutes_per_day - 182).abs()
  310 - 2 * from_summer - from_noon / 6
}

fn print_size(readings: SignedArray) {
  Console.print(
    "{readings.size} readings of {readings.width} bits take {readings.byte_size()} bytes"
  )
}

fn main() {
  var readings = SignedArray.new(32)
  for minute in 0..365 * minutes_per_day { readings.push(temperature(minute)) }
  print_size(readings)

  readings.set_width(readings.narrowest_width())
  readings.shrink_to_fit()
  print_size(readings)

  // This is refused, so the readings stay as they are.
  readings.set_width(8) catch e { Console.print("can't use 8 bits: {e}") }

  // A slice copies nothing, and its searches work on the packed words.
  spring = readings.slice(60 * minutes_per_day, 150 * minutes_per_day)
  if spring.find_last(0) is some(minute) {
    Console.print("spring's last reading of 0 was on its day {minute / minutes_per_day + 1}")
  }

  // Keep just the last week, newest first.
  readings.remove_range(0, readings.size - 7 * minutes_per_day)
  readings.reverse()
  Console.print("the newest readings are {readings.slice(0, 8).list()}")
}
