// The vapor pressure of saturated air, by Sonntag's formulas (1990). Temperatures are in °C, and
// pressures in hPa.
import extra/dual { Elementary }

pub const freezing = 0.0

// Sonntag's formulas hold between these temperatures.
pub const coldest = -100.0
pub const hottest = 100.0

const freezing_in_kelvin = 273.15

// The surface that the vapor is in balance with.
pub type Phase = ice | water

pub fn Phase.at(temperature: F64) -> Phase {
  if temperature < freezing { :ice } else { :water }
}

// The phase is the caller's choice, so that a search can keep to one smooth curve. The two curves
// meet at 0.01 °C, so at freezing the one for ice is lower, by 0.0006 hPa.
pub fn pressure<T: Elementary>(phase: Phase, temperature: T) -> T {
  k = temperature + freezing_in_kelvin
  logarithm = match phase {
    :ice => -6024.5282 / k + 24.7219 + 1.0613868e-2 * k - 1.3198825e-5 * k * k - 0.49382577 * k.ln()
    :water => -6096.9385 / k + 16.635794 - 2.711193e-2 * k + 1.673952e-5 * k * k + 2.433502 * k.ln()
  }

  logarithm.exp()
}
