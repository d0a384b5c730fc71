// Each hazard has a ray of its own, numbered by its place in the list.
pub fn bands_of(ranges: [(Tenths, Tenths)]) -> List<Band> {
  merge(List.filled_by(ranges.size, ray => {
    Hazard {
      range: Range { low: ranges[ray].0, high: ranges[ray].1 },
      cause: Cause { ray, mode: 0 },
    }
  }))
}

fn described(bands: [Band]) -> List<Text> {
  bands.map(band => "{band.range.rpm_text()}: {band.hazards.map(hazard => hazard.cause.ray)}")
}

test "a band keeps the causes of all the bands that merged into it" {
  bands = bands_of([(90, 95), (30, 60), (10, 35), (12, 14), (55, 70)])
  expect described(bands) == ["1.0 to 7.0: [2, 3, 1, 4]", "9.0 to 9.5: [0]"]
}

test "bands merge unless a speed lies between them" {
  expect described(bands_of([(10, 20), (21, 30)])) == ["1.0 to 3.0: [0, 1]"]
  expect bands_of([(10, 20), (22, 30)]).size == 2
}

test "a speed's causes are those that reach it, once each and in the band's order" {
  first = Cause { ray: 0, mode: 1 }
  second = Cause { ray: 0, mode: 0 }
  band = merge([
    Hazard { range: Range { low: 10, high: 20 }, cause: first },
    Hazard { range: Range { low: 15, high: 50 }, cause: second },
    Hazard { range: Range { low: 30, high: 60 }, cause: first },
    Hazard { range: Range { low: 35, high: 45 }, cause: first },
  ])[0]
  expect band.causes_at(each(14, 51)) == [first]
  expect band.causes_at(each(21, 29)) == [second]
  expect band.causes_at(each(15, 20, 30, 40, 50)) == [first, second]
}
