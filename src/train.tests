fn gear(name: Str, shaft: Size, teeth: Teeth) -> Wheel { Wheel { name, kind: :gear, shaft, teeth } }

// Makes a train whose motor is on the first shaft.
fn train_of(shaft_count: Size, meshes: [(Wheel, Wheel)]) -> Train {
  var wheels = List<Wheel>()
  for (first, second) in meshes {
    wheels.push_unique(first)
    wheels.push_unique(second)
  }

  Train {
    shafts: List.filled_by(shaft_count, shaft => "s{shaft}"),
    motor: 0,
    wheels,
    links: meshes.map(((first, second)) => Link { first, second }),
  }
}

fn described(rays: [Ray]) -> List<Text> {
  rays.map(ray => "{ray.order.ratio_text()}: {ray.parts.map(part => part.name).join(" ")}")
}

test "two stages multiply, whichever way round their meshes are given" {
  train = train_of(3, [(gear("d", 2, 65), gear("c", 1, 23)), (gear("a", 0, 2), gear("b", 1, 49))])
  expect described(train.rays()) == ["46/3185: s2", "2/49: s1", "46/49: d c", "1: s0", "2: a b"]
}

test "an idler doesn't change the ratio" {
  idler = gear("idler", 1, 31)
  train = train_of(3, [(gear("a", 0, 20), idler), (idler, gear("b", 2, 40))])
  expect described(train.rays()) == ["1/2: s2", "20/31: s1", "1: s0", "20: a idler b"]
}

test "a shaft and a gear that shake at the same rate share a ray" {
  train = train_of(2, [(gear("worm", 0, 1), gear("wheel", 1, 30))])
  expect described(train.rays()) == ["1/30: s1", "1: s0 worm wheel"]
}

test "a loop has to agree exactly" {
  one_path = (gear("a", 0, 10), gear("b", 1, 30))
  expect train_of(2, [one_path, (gear("c", 0, 20), gear("d", 1, 60))]).turns()[1].ratio_text()
    == "1/3"

  // No F64 can tell this ratio from a third.
  nearly = (gear("c", 0, 1_000_000_000_000_000_000), gear("d", 1, 3_000_000_000_000_000_001))
  expect train_of(2, [one_path, nearly]).turns() fails :locked(_, _)
}

test "a shaft that nothing drives is refused" {
  expect train_of(3, [(gear("a", 1, 10), gear("b", 2, 30))]).turns() fails :undriven("s1")
}

type Stage { parent: u8, driver: Teeth, driven: Teeth }

test "any train without a loop is accepted, and each part is on one ray" (stages: List<Stage>) {
  var meshes = List<(Wheel, Wheel)>()
  for at, stage in stages {
    parent = Int(stage.parent) % (at + 1)
    meshes.push((gear("a{at}", parent, stage.driver), gear("b{at}", at + 1, stage.driven)))
  }

  rays = train_of(stages.size + 1, meshes).rays()
  names = rays.flat_map(ray => ray.parts.map(part => part.name))
  expect names.size == 1 + 3 * stages.size and Set.of(names).size == names.size
  for at in 1..rays.size { expect rays[at - 1].order.is_below(rays[at].order) }
}
