// Steps a mixed load of salvaged timber through drying. The kiln program keeps the sensors, the
// relays and the clock. It reports air readings and weights, and does what it's told in return.

// A panic would abort the kiln program, perhaps with the heater on.
must not panic
