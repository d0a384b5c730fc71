// Merges risky speeds into bands.
import ./causes { Cause }
import ./tenths { Range, Tenths }

// The speeds that are risky for one cause.
pub data Hazard { range: Range, cause: Cause }

pub type Band { pub readonly range: Range, pub readonly hazards: List<Hazard> }
  // A band shades the speeds of its hazards, and no others.
  claim every hazard in @hazards {
    @range.low <= hazard.range.low and hazard.range.high <= @range.high
  }
  claim every speed in @range.low..=@range.high {
    any hazard in @hazards { hazard.range.has(speed) }
  }

fn Band.new(hazard: Hazard) -> Band { Band { range: hazard.range, hazards: [hazard] } }

fn Band.absorb(edit self, hazard: Hazard) {
  require @range.low <= hazard.range.low <= @range.high + 1
  claim @hazards == old @hazards + [hazard] and @range.low == old @range.low

  @range.high = max(@range.high, hazard.range.high)
  @hazards.push(hazard)
}

// Returns each cause that's behind the band, once.
pub fn Band.causes(self) -> List<Cause> {
  claim every hazard in @hazards { result.has(hazard.cause) }
  claim every cause in result {
    any hazard in @hazards { cause == hazard.cause }
  }

  Set.of(@hazards.map(hazard => hazard.cause)).keys()
}

// Returns those of the band's causes that would shade this speed by themselves, in the same order.
pub fn Band.causes_at(self, speed: Tenths) -> List<Cause> {
  claim every hazard in @hazards {
    if hazard.range.has(speed) { result.has(hazard.cause) }
  }

  claim every cause in result {
    any hazard in @hazards { hazard.range.has(speed) and cause == hazard.cause }
  }

  here = @hazards.filter(hazard => hazard.range.includes(speed))
  shading = Set.of(here.map(hazard => hazard.cause))
  @causes().filter(cause => shading.has(cause))
}

// Says that the bands are in order, with a clear speed between each and the next.
pub spec fn are_apart(bands: [Band]) -> Bool {
  every j in 0..bands.size {
    every i in 0..j { bands[i].range.high + 1 < bands[j].range.low }
  }
}

pub fn merge(hazards: [Hazard]) -> List<Band> {
  claim are_apart(result)
  claim every hazard in hazards {
    any band in result { band.hazards.has(hazard) }
  }

  claim every band in result {
    every hazard in band.hazards { hazards.has(hazard) }
  }

  sorted = hazards.sorted_by(hazard => hazard.range.low)
  var bands = List<Band>()
  for at, hazard in sorted {
    invariant every done in sorted[..at] {
      any band in bands { band.hazards.has(done) }
    }

    // No band starts after a hazard that's still to come, so only the last band can meet this one.
    invariant every band in bands {
      every later in sorted[at..] { band.range.low <= later.range.low }
    }

    if bands.last() is some(last) and hazard.range.low <= last.range.high + 1 {
      bands[bands.size - 1].absorb(hazard)
    } else {
      bands.push(Band(hazard))
    }
  }

  bands
}

// Returns the position of the band that this hazard was merged into.
pub fn position_of(hazard: Hazard, bands: [Band]) -> Size {
  claim if are_apart(bands) {
    every at, band in bands {
      if band.hazards.has(hazard) { result == at }
    }
  }

  bands.partition_point(band => band.range.high < hazard.range.low)
}
