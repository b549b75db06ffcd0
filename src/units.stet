// The quantities that cross to C. None has a range in its type, because a value that broke one
// would abort the kiln program with its relays as they were. Each is checked where it comes in.

// Degrees Celsius. C counts tenths, so 455 is 45.5 degrees.
pub type Celsius = Decimal(1)

// C counts tenths of a percent, so 125 is 12.5%. The air's humidity is relative humidity, and the
// wood's moisture is the weight of its water over its oven-dry weight.
pub type Percent = Decimal(1)

// Microseconds since 1970, from a sensor or a person. Unlike a Moment, it can be any number.
pub type Timestamp = Int

// A length of time from a person. Unlike a Duration, it can be any number.
pub type Microseconds = Int

// C counts times and durations in microseconds, so it multiplies by these.
export const second: Duration = 1s
export const minute: Duration = 1m
export const hour: Duration = 1h

// Even waterlogged timber holds less than this.
pub const max_moisture: Percent = 500

pub fn is_moisture(moisture: Percent) -> Bool { 0 <= moisture <= max_moisture }

pub fn is_humidity(humidity: Percent) -> Bool { 0 <= humidity <= 100 }

// The air in a timber kiln is never outside this range.
pub fn is_air_temperature(temperature: Celsius) -> Bool { -20 <= temperature <= 150 }

pub data Climate { temperature: Celsius, humidity: Percent }

pub fn Climate.is_possible(self) -> Bool {
  is_air_temperature(@temperature) and is_humidity(@humidity)
}

// Air is gentler on wood when it's cooler and damper.
pub spec fn Climate.is_as_gentle_as(self, other: Climate) -> Bool {
  @temperature <= other.temperature and @humidity >= other.humidity
}
