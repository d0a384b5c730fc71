// Small gear trains for the slow model. Each grows outward from its motor, so a shaft's rate is
// known as soon as the shaft is added, and none of the program's code is needed to find it.
pub type Teeth = Int where 1 <= it <= 6

// A choice among the shafts so far. 0 is the motor's.
pub type Pick = Int where 0 <= it <= 5

pub type Kind = gear | sprocket

pub type Joint =
  | stage(Kind, from: Pick, driver: Teeth, driven: Teeth)
  | shared(Kind, from: Pick, driver: Teeth, driven: [Teeth; 2])  // an idler, or a longer chain
  | ring(Kind, from: Pick, to: Pick)  // It closes a loop, with teeth that agree.
  | unlinked(Kind, on: Pick, teeth: Teeth)

pub type Joints = List<Joint> where it.size <= 4

// It's in its lowest terms, so `==` compares values.
pub data Ratio { top: Int, bottom: Int }

pub fn Ratio.new(top: Int, bottom: Int) -> Ratio {
  factor = top.gcd(bottom)
  Ratio { top: top / factor, bottom: bottom / factor }
}

pub fn Ratio.times(self, top: Int, bottom: Int) -> Ratio { Ratio(@top * top, @bottom * bottom) }

type Wheel { name: Text, kind: Kind, shaft: Size, teeth: Int }

// `turns` says how often each shaft turns, for each turn of the motor.
pub type Train { turns: List<Ratio>, wheels: List<Wheel>, links: List<List<Wheel>> }

pub fn Train.new(joints: [Joint]) -> Train {
  var train = Train { turns: [Ratio(1, 1)], wheels: [], links: [] }
  for joint in joints {
    match joint {
      :stage(kind, from, driver, driven) => train.drive(kind, from, driver, [driven])
      :shared(kind, from, driver, driven) => train.drive(kind, from, driver, driven)
      :ring(kind, from, to) => _ = train.close_loop(kind, from, to, extra_teeth: 0)
      :unlinked(kind, on, teeth) => _ = train.add_wheel(kind, on % train.turns.size, teeth)
    }
  }

  train
}

fn Train.add_wheel(edit self, kind: Kind, shaft: Size, teeth: Int) -> Wheel {
  wheel = Wheel { name: "w{@wheels.size}", kind, shaft, teeth }
  @wheels.push(wheel)
  wheel
}

// Adds a shaft for each of the driven wheels.
fn Train.drive(edit self, kind: Kind, from: Pick, driver: Teeth, driven: [Teeth]) {
  shaft = from % @turns.size
  var linked: List<Wheel> = [@add_wheel(kind, shaft, driver)]
  for teeth in driven {
    linked.push(@add_wheel(kind, @turns.size, teeth))
    @turns.push(@turns[shaft].times(driver, teeth))
  }

  @links.push(linked)
}

// With extra teeth, the loop locks. Returns false if there's only one shaft, and so no loop.
pub fn Train.close_loop(edit self, kind: Kind, from: Pick, to: Pick, extra_teeth: Size) -> Bool {
  count = @turns.size
  if count == 1 { return false }
  first = from % count
  second = (first + 1 + to % (count - 1)) % count
  teeth = @turns[second].times(@turns[first].bottom, @turns[first].top)
  driver = @add_wheel(kind, first, teeth.top)
  driven = @add_wheel(kind, second, teeth.bottom + extra_teeth)
  @links.push([driver, driven])
  true
}

// If it's backward, the motor comes last, and each link names its driver last.
pub fn Train.source(self, is_backward: Bool) -> Text {
  var shafts = List<Text>(), links = List<Text>()
  for shaft in 0..@turns.size {
    var lines = "{if shaft == 0 { "motor" } else { "shaft" }} s{shaft}\n"
    for wheel in @wheels.filter(each => each.shaft == shaft) {
      lines.add("{wheel.kind.name} {wheel.name} {wheel.teeth} teeth\n")
    }

    shafts.push(lines)
  }

  for linked in @links {
    names = in_order(linked.map(wheel => wheel.name), is_backward)
    match linked[0].kind {
      :gear => for at in 1..names.size { links.push("mesh {names[at - 1]} {names[at]}\n") }
      :sprocket => links.push("chain {names.join(" ")}\n")
    }
  }

  (in_order(shafts, is_backward) + in_order(links, is_backward)).join("")
}

pub fn in_order<T: Copy>(items: [T], is_backward: Bool) -> List<T> {
  if is_backward { items.reversed() } else { copy items }
}

// A shaft, which has no teeth, or a wheel. It shakes `rate` times for each turn of the motor.
pub data Shaker { name: Text, teeth: Int?, rate: Ratio }

// The shafts come first, and then the wheels, each in the order of the file.
pub fn Train.shakers(self, is_backward: Bool) -> List<Shaker> {
  var shafts = List<Shaker>(), wheels = List<Shaker>()
  for shaft in in_order(List.filled_by(@turns.size, at => at), is_backward) {
    shafts.push(Shaker { name: "s{shaft}", teeth: none, rate: @turns[shaft] })
    for Wheel { name, teeth, .. } in @wheels.filter(each => each.shaft == shaft) {
      wheels.push(Shaker { name, teeth, rate: @turns[shaft].times(teeth, 1) })
    }
  }

  shafts + wheels
}
