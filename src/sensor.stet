// The simulated pyrometer, whose curve every routine is measured against.
//
// It sees one wavelength, so its signal follows Planck's law. A 20-bit converter spans the signals
// from the coldest temperature to the hottest.

pub const reading_bits = 20
pub const reading_count = 1 << reading_bits

pub type Reading = Int where 0 <= it < reading_count

const coldest_celsius = 700.0
const hottest_celsius = 1600.0
const wavelength_micrometers = 2.3
const second_radiation_constant = 14_387.77  // in micrometer kelvins
const kelvin_at_zero_celsius = 273.15

const planck_kelvin = second_radiation_constant / wavelength_micrometers
const weakest_signal = signal_at(coldest_celsius)
const strongest_signal = signal_at(hottest_celsius)

fn signal_at(degrees: F64) -> F64 {
  1.0 / (planck_kelvin / (degrees + kelvin_at_zero_celsius)).expm1()
}

// The reference curve.
pub fn celsius(reading: Reading) -> F64 {
  fraction = F64(reading) / F64(reading_count - 1)
  signal = weakest_signal + fraction * (strongest_signal - weakest_signal)
  planck_kelvin / (1.0 / signal).log1p() - kelvin_at_zero_celsius
}

// Errors are measured in ticks of 2^-43 °C. Every F64 from 512 up is a whole number of ticks, and
// so is every result of a routine, so measuring an error rounds nothing.
pub const tick_bits = 43

// No temperature here reaches 2^11 °C.
pub const whole_degree_bits = 11
pub const max_ticks = 1 << (whole_degree_bits + tick_bits)

pub type Ticks = Int where 0 <= it < max_ticks

pub fn ticks_at(reading: Reading) -> Ticks {
  claim result == exact_ticks(reading)

  ticks = celsius(reading) * F64(1 << tick_bits)
  ticks.to_int(0, max_ticks - 1) else panic("the sensor's range is below 2,048 °C")
}

// The 0 is never used, since building the sketch calls `ticks_at` on every reading.
pub spec fn exact_ticks(reading: Reading) -> Int {
  (celsius(reading) * F64(1 << tick_bits)).to_int(0, max_ticks - 1) else 0
}
