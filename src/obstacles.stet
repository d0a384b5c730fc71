// Finds what shades a run's wanted speed.
import ./bands { Band }
import ./tenths { Tenths }

// A ray and a mode that shade a run's wanted speed, and the band that they do it in, by position.
pub data Obstacle { band: Size, mode: Size, ray: Size }

// Says that the obstacles are all that shades the wanted speed, and nothing else.
pub spec fn are_obstacles(obstacles: [Obstacle], wanted: Tenths?, shaded: [Band]) -> Bool {
  speed = wanted else return obstacles.is_empty()
  (every at, band in shaded {
    every hazard in band.hazards {
      if hazard.range.has(speed) {
        any each in obstacles {
          each.band == at and each.mode == hazard.mode and each.ray == hazard.ray
        }
      }
    }
  })
    and every each in obstacles {
      each.band < shaded.size and any hazard in shaded[each.band].hazards {
        hazard.range.has(speed) and each.mode == hazard.mode and each.ray == hazard.ray
      }
    }
}

pub fn obstacles_at(wanted: Tenths?, shaded: [Band]) -> List<Obstacle> {
  proved require bands.are_apart(shaded)
  claim are_obstacles(result, wanted, shaded)

  speed = wanted else return []
  band = shaded.find_where(each => each.range.includes(speed)) else return []
  shaded[band].causes_at(speed).map(((mode, ray)) => Obstacle { band, mode, ray })
}
