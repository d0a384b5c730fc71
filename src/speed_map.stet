// Works out where a drive's rays cross its modes, which speeds that rules out, and which are left.
import ./bands { Band, Hazard }
import ./drive_file { Drive }
import ./encounters { Encounter, Tolerance, are_real, is_any_near, is_in_margin, misses_nothing }
import ./fraction { Fraction }
import ./outcomes { Outcome }
import ./tenths { rpm }
import ./train { Ray }
import ./windows { ClearSpeeds }

// An approach is a stretch in which a ray is within the margin of a mode, and it's a near miss if
// no crossing explains it. The crossings, near misses and bands are in order of speed. There's an
// outcome for each of the drive's runs.
pub data SpeedMap {
  drive: Drive,
  rays: List<Ray>,
  crossings: List<Encounter>,
  approaches: List<Encounter>,
  near_misses: List<Encounter>,
  bands: List<Band>,
  clear: ClearSpeeds,
  step_speed_per_rpm: Fraction?,  // in m/s, if the drive has a pitch
  outcomes: List<Outcome>,
}

pub fn survey(drive: Drive) -> SpeedMap {
  spec crossing_rule = Tolerance.of_crossings(drive.margin)
  spec approach_rule = Tolerance.of_approaches(drive.margin)

  // Any train that can turn is surveyed, with each of its parts on a ray of its exact rate.
  claim if drive.train.turns() returns turns {
    succeeds and identical(result.drive, drive) and drive.train.has_rays(result.rays, turns)
  } else {
    fails
  }

  // No crossing is missed, and nor is any speed at which a ray is within the margin of a mode.
  claim if succeeds {
    misses_nothing(result.crossings, drive, result.rays, crossing_rule)
  }

  claim if succeeds {
    misses_nothing(result.approaches, drive, result.rays, approach_rule)
  }

  // Each one that's found is real, names the ray and the mode that it's between, and shades no more
  // than it has to.
  claim if succeeds {
    are_real(result.crossings, drive, result.rays, crossing_rule)
  }

  claim if succeeds {
    are_real(result.approaches, drive, result.rays, approach_rule)
  }

  // A recommended speed is in the range, and outside the margin of every listed crossing.
  claim if succeeds {
    every window in result.clear.windows {
      drive.speeds.has(window.speed) and every crossing in result.crossings {
        not is_in_margin(window.speed, crossing.speeds, drive.margin.share)
      }
    }
  }

  // At a recommended speed, no ray is within the margin of a natural frequency.
  claim if succeeds {
    every window in result.clear.windows { not is_any_near(result.rays, drive, rpm(window.speed)) }
  }

  // Each crossing, approach and near miss is among the causes of a band, and nothing else is.
  claim if succeeds { are_in_bands(result.crossings, result.bands) }
  claim if succeeds { are_in_bands(result.approaches, result.bands) }
  claim if succeeds { are_in_bands(result.near_misses, result.bands) }
  claim if succeeds {
    every band in result.bands {
      every hazard in band.hazards {
        is_from(hazard, result.crossings) or is_from(hazard, result.approaches)
      }
    }
  }

  // Each near miss is an approach, and an approach is one unless a listed crossing explains it.
  claim if succeeds {
    every miss in result.near_misses { result.approaches.has(miss) }
  }

  claim if succeeds {
    every approach in result.approaches {
      result.near_misses.has(approach) or approach.is_explained_by(result.crossings)
    }
  }

  claim if succeeds { bands.are_apart(result.bands) }

  // Each speed in the range is either shaded or in a clear window, and never both.
  claim if succeeds { result.clear.are_left_by(result.bands, drive.speeds) }

  // A pitch gives the steps' speed by the train's exact ratios.
  claim if succeeds and drive.pitch is some(pitch) and drive.train.turns() returns turns {
    result.step_speed_per_rpm is some(speed) and pitch.moves_steps_at(speed, turns)
  }

  // Each run has its exact and wanted speeds, its verdict, all that shades it, and any lack of
  // room.
  claim if succeeds {
    result.outcomes.size == drive.runs.size and every at, run in drive.runs {
      run.has_exact_speed(result.outcomes[at].exact, result.step_speed_per_rpm)
        and result.outcomes[at].is_right(run, drive.drift, result.bands, result.clear)
    }
  }

  // A set speed is as safe as a recommended one.
  claim if succeeds {
    every outcome in result.outcomes {
      if outcome.verdict.set_speed() is some(speed) {
        drive.speeds.has(speed)
          and not is_any_near(result.rays, drive, rpm(speed))
          and every crossing in result.crossings {
            not is_in_margin(speed, crossing.speeds, drive.margin.share)
          }
      }
    }
  }

  rays = drive.train.rays()

  // No faster crossing has a margin that reaches the speed range.
  reach = rpm(drive.speeds.high).over(Fraction(1).minus(drive.margin.share))
  curves = drive.modes.map(mode => mode.curve(reach))
  crossings = encounters.find_crossings(drive, rays, curves, proof_only(reach))
  approaches = encounters.find_approaches(drive, rays, curves, proof_only(reach))
  shaded = bands.merge(crossings.map(each => each.hazard) + approaches.map(each => each.hazard))
  clear = ClearSpeeds(shaded, drive.speeds)
  proof clear_speeds_avoid(crossings, shaded, clear)
  proof clear_speeds_avoid(approaches, shaded, clear)
  step_speed_per_rpm = drive.pitch.map(pitch => pitch.step_speed_per_rpm(drive.train.turns()))
  SpeedMap {
    drive,
    rays,
    crossings,
    approaches,
    near_misses: encounters.without_crossings(approaches, crossings),
    bands: shaded,
    clear,
    step_speed_per_rpm,
    outcomes: outcomes.of_runs(drive, step_speed_per_rpm, shaded, clear),
  }
}

spec fn is_from(hazard: Hazard, found: [Encounter]) -> Bool {
  any encounter in found { encounter.hazard == hazard }
}

spec fn are_in_bands(found: [Encounter], shaded: [Band]) -> Bool {
  every encounter in found {
    any band in shaded { band.hazards.has(encounter.hazard) }
  }
}

proof fn clear_speeds_avoid(found: [Encounter], shaded: [Band], clear: ClearSpeeds) {
  require are_in_bands(found, shaded) and clear.are_left_by(shaded, clear.speed_range)
  claim every speed: Int {
    if clear.has(speed) {
      clear.speed_range.has(speed)
        and every encounter in found { not encounter.hazard.range.has(speed) }
    }
  }
}
