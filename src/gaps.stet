// How close the rays come to the natural frequencies at one speed.
import ./causes { Cause }
import ./fraction { Fraction }
import ./modes { Mode }
import ./train { Ray }

// The distance from a ray to a mode, as a share of the mode's frequency.
pub data Gap { cause: Cause, share: Fraction }

// In a tie, it's the first mode's, and then the first ray's.
pub fn smallest(modes: [Mode], rays: [Ray], speed: Fraction) -> Gap {
  rates = rays.map(ray => ray.line().at(speed))
  var found: Gap? = none
  for mode, each in modes {
    natural = each.frequency_at(speed)
    for ray, shaking in rates {
      share = shaking.distance_to(natural).over(natural)
      if found is some(best) and not share.is_below(best.share) { continue }
      found = Gap { cause: Cause { ray, mode }, share }
    }
  }

  found else panic("a drive has a motor and a mode")
}
