// Finds what shades a run's wanted speed.
import ./bands { Band }
import ./causes { Cause }
import ./tenths { Tenths }

// A cause that shades a run's wanted speed, and the position of the band that it does so in.
pub data Obstacle { band: Size, cause: Cause }

// Says that the obstacles are all that shades the wanted speed, and nothing else.
pub spec fn are_obstacles(obstacles: [Obstacle], wanted: Tenths?, shaded: [Band]) -> Bool {
  speed = wanted else return obstacles.is_empty()
  (every at, band in shaded {
    every hazard in band.hazards {
      if hazard.range.has(speed) {
        any each in obstacles { each.band == at and each.cause == hazard.cause }
      }
    }
  })
    and every each in obstacles {
      each.band < shaded.size and any hazard in shaded[each.band].hazards {
        hazard.range.has(speed) and each.cause == hazard.cause
      }
    }
}

pub fn obstacles_at(wanted: Tenths?, shaded: [Band]) -> List<Obstacle> {
  proved require bands.are_apart(shaded)
  claim are_obstacles(result, wanted, shaded)

  speed = wanted else return []
  band = shaded.find_where(each => each.range.includes(speed)) else return []
  shaded[band].causes_at(speed).map(cause => Obstacle { band, cause })
}
