// The gear train: how fast each of its parts shakes, for each turn of the motor.
import ./fraction { Fraction }
import ./spans { Hertz, Line }

pub type Teeth = Int where it >= 1
pub type WheelKind = gear | sprocket

// `shaft` is a position in the train's `shafts`.
pub data Wheel { name: Text, kind: WheelKind, shaft: Size, teeth: Teeth }

// Two gears that mesh, or two sprockets on one chain. It doesn't matter which drives which.
pub data Link { first: Wheel, second: Wheel }

// `motor` is the position of the motor's own shaft.
pub data Train { shafts: List<Text>, motor: Size, wheels: List<Wheel>, links: List<Link> }

pub type Error = undriven(shaft: Text) | locked(first: Text, second: Text)

pub Error is Shown {
  fn text(self) -> Text {
    match self {
      :undriven(shaft) => "no mesh or chain connects the shaft \"{shaft}\" to the motor"
      :locked(first, second) =>
        "the train is locked: \"{first}\" and \"{second}\" are in a loop " + "whose ratios disagree"
    }
  }
}

// How often a wheel's teeth strike, given how often each shaft turns.
pub fn Wheel.strikes(self, turns: [Fraction]) -> Fraction { turns[@shaft].times(Fraction(@teeth)) }

// Says that the shafts can turn at these rates, while the motor turns once.
spec fn Train.can_turn_at(self, rates: [Fraction]) -> Bool {
  rates.size == @shafts.size
    and @motor < rates.size
    and rates[@motor].top() == rates[@motor].bottom()
    and every link in @links { passes_equal_teeth(link, rates) }
}

// Says that the motor's shaft is marked, and that no link joins a marked shaft to an unmarked one.
spec fn Train.is_closed(self, marked: [Bool]) -> Bool {
  marked.size == @shafts.size and marked.get(@motor) == true and every link in @links {
    marked.get(link.first.shaft) == marked.get(link.second.shaft)
  }
}

// Returns how often each shaft turns, for each turn of the motor.
pub fn Train.turns(self) -> List<Fraction> {
  claim if succeeds { @can_turn_at(result) }

  // No other rates would do, and a train that can turn is never called locked.
  claim every rates: List<Fraction> {
    if @can_turn_at(rates) {
      if succeeds {
        every shaft, rate in result { is_multiple(rate, 1, shaft, rates) }
      } else {
        fails :undriven(_)
      }
    }
  }

  // A train is only called undriven if some of its shafts are cut off from the motor.
  claim if fails :undriven(_) {
    any marked: List<Bool> { @is_closed(marked) and marked.has(false) }
  }

  spread = @spread_from_motor()
  spec marked = spread.map(found => found is not none)
  prove @is_closed(marked)
  var turns = List<Fraction>()
  for shaft, found in spread {
    invariant turns.size == shaft and every done in 0..shaft { spread[done] == turns[done] }

    turns.push(found else fail Error.undriven(@shafts[shaft]))
  }

  prove every rates: List<Fraction> {
    if @can_turn_at(rates) {
      every link in @links { passes_equal_teeth(link, turns) }
    }
  } by {
    prove every shaft, rate in turns { is_multiple(rate, 1, shaft, rates) }
    prove every link in @links { passes_equal_teeth(link, turns) } by {
      equal_rates_agree(link, turns, rates)
    }
  }

  // Spreading follows only one path to each shaft, so a link that closes a loop may disagree.
  for at, link in @links {
    invariant every done in @links[..at] { passes_equal_teeth(done, turns) }

    if not link.agrees_with(turns) { fail Error.locked(link.first.name, link.second.name) }
  }

  turns
}

fn Link.agrees_with(self, turns: [Fraction]) -> Bool {
  claim result == passes_equal_teeth(self, turns)

  @first.strikes(turns).equals(@second.strikes(turns))
}

spec fn passes_equal_teeth(link: Link, turns: [Fraction]) -> Bool {
  first = turns.get(link.first.shaft) else return false
  second = turns.get(link.second.shaft) else return false
  first.top() * link.first.teeth * second.bottom()
    == second.top() * link.second.teeth * first.bottom()
}

proof fn equal_rates_agree(link: Link, turns: [Fraction], rates: [Fraction]) {
  require passes_equal_teeth(link, rates) and turns.size == rates.size
  require is_multiple(turns[link.first.shaft], 1, link.first.shaft, rates)
  require is_multiple(turns[link.second.shaft], 1, link.second.shaft, rates)
  claim passes_equal_teeth(link, turns)
}

spec fn agree(found: [Fraction?], rates: [Fraction]) -> Bool {
  every shaft, each in found {
    if each is some(rate) { is_multiple(rate, 1, shaft, rates) }
  }
}

spec fn is_reached(found: [Fraction?], wheel: Wheel) -> Bool {
  wheel.shaft < found.size and found[wheel.shaft] is not none
}

fn Link.reversed(self) -> Link { Link { first: @second, second: @first } }

// Returns the links that start at each shaft. Each link is there both ways round.
fn Train.links_by_shaft(self) -> List<List<Link>> {
  claim result.size == @shafts.size
  claim every shaft, links in result {
    every link in links {
      link.first.shaft == shaft and (@links.has(link) or @links.has(link.reversed()))
    }
  }

  claim every link in @links {
    link.first.shaft < result.size
      and result[link.first.shaft].has(link)
      and link.second.shaft < result.size
      and result[link.second.shaft].has(link.reversed())
  }

  var links_from = List.filled(@shafts.size, List<Link>())
  for link in @links {
    links_from[link.first.shaft].push(link)
    links_from[link.second.shaft].push(link.reversed())
  }

  links_from
}

spec fn is_followed(links: [Link], found: [Fraction?]) -> Bool {
  every link in links { is_reached(found, link.second) }
}

// Follows the links outward from the motor. A shaft that they don't reach is left as none.
fn Train.spread_from_motor(self) -> List<Fraction?> {
  claim result.size == @shafts.size
  claim @motor < result.size and result[@motor] is some(one) and one.top() == one.bottom()
  claim every rates: List<Fraction> {
    if @can_turn_at(rates) { agree(result, rates) }
  }

  claim every link in @links {
    is_reached(result, link.first) == is_reached(result, link.second)
  }

  links_from = @links_by_shaft()
  var turns: List<Fraction?> = List.filled(@shafts.size, none)
  turns[@motor] = Fraction(1)
  var waiting: List<(Size, Fraction)> = [(@motor, Fraction(1))]
  while waiting.pop() is some((shaft, driver)) {
    invariant every next in waiting { next.0 < turns.size and turns[next.0] == next.1 }
    invariant every rates: List<Fraction> {
      if @can_turn_at(rates) { agree(turns, rates) }
    }

    invariant every at, found in turns {
      found is none or is_followed(links_from[at], turns) or any next in waiting { next.0 == at }
    }

    for done, link in links_from[shaft] {
      invariant turns.size == @shafts.size and turns[shaft] == driver
      invariant every next in waiting { next.0 < turns.size and turns[next.0] == next.1 }
      invariant every rates: List<Fraction> {
        if @can_turn_at(rates) { agree(turns, rates) }
      }

      invariant is_followed(links_from[shaft][..done], turns)
      invariant every at, found in turns {
        at == shaft
          or found is none
          or is_followed(links_from[at], turns)
          or any next in waiting { next.0 == at }
      }

      if turns[link.second.shaft] is not none { continue }
      driven = link.driven_at(driver)
      turns[link.second.shaft] = driven
      waiting.push((link.second.shaft, driven))
    }
  }

  turns
}

// Returns how often the second wheel turns, given how often the first does.
fn Link.driven_at(self, driver: Fraction) -> Fraction {
  claim every rates: List<Fraction> {
    if passes_equal_teeth(self, rates) and is_multiple(driver, 1, @first.shaft, rates) {
      is_multiple(result, 1, @second.shaft, rates)
    }
  }

  driver.times(Fraction(@first.teeth, @second.teeth)).lowest_terms()
}

// All the parts that shake at one rate, such as two gears that mesh. `order` is how often they
// shake for each turn of the motor.
pub data Ray { order: Fraction, parts: List<Part> }

pub data Part { name: Text, teeth: Teeth? }  // A shaft has no teeth.

// The ray's frequency while the motor turns at `speed` rpm.
pub spec fn Ray.hertz_at(self, speed: Fraction) -> Hertz {
  Hertz { top: @order.top() * speed.top(), bottom: 60 * @order.bottom() * speed.bottom() }
}

pub fn Ray.line(self) -> Line {
  claim every speed: Fraction { result.hertz_at(speed) == @hertz_at(speed) }

  Line { slope: @order.over(Fraction(60)), intercept: Fraction(0) }
}

// Says that `order` is exactly `count` times the rate at which the shaft turns.
spec fn is_multiple(order: Fraction, count: Int, shaft: Int, turns: [Fraction]) -> Bool {
  rate = turns.get(shaft) else return false
  order.top() * rate.bottom() == rate.top() * count * order.bottom()
}

spec fn Part.is_shaft(self, name: Text) -> Bool { @name == name and @teeth is none }
spec fn Part.is_wheel(self, wheel: Wheel) -> Bool { @name == wheel.name and @teeth == wheel.teeth }

spec fn Train.shakes_at(self, part: Part, order: Fraction, turns: [Fraction]) -> Bool {
  (any shaft, name in @shafts { part.is_shaft(name) and is_multiple(order, 1, shaft, turns) })
    or any wheel in @wheels {
      part.is_wheel(wheel) and is_multiple(order, wheel.teeth, wheel.shaft, turns)
    }
}

// Says that each shaft and wheel is on a ray of its exact rate, and that the rays have no other
// parts.
pub spec fn Train.has_rays(self, rays: [Ray], turns: [Fraction]) -> Bool {
  (every shaft, name in @shafts {
    any ray in rays {
      is_multiple(ray.order, 1, shaft, turns) and any part in ray.parts { part.is_shaft(name) }
    }
  })
    and (every wheel in @wheels {
      any ray in rays {
        is_multiple(ray.order, wheel.teeth, wheel.shaft, turns)
          and any part in ray.parts { part.is_wheel(wheel) }
      }
    })
    and every ray in rays {
      ray.parts.size > 0 and every part in ray.parts { @shakes_at(part, ray.order, turns) }
    }
}

// Returns one ray for each different rate, with the slowest first.
pub fn Train.rays(self) -> List<Ray> {
  claim if @turns() returns turns { succeeds and @has_rays(result, turns) } else { fails }

  turns = @turns()
  var rays = group_by_order(@shakers(turns))
  rays.sort_with((a, b) => a.order.is_below(b.order))
  rays
}

// A part, and how often it shakes for each turn of the motor, in its lowest terms.
type Shaker { part: Part, order: Fraction }

fn Train.shakers(self, turns: [Fraction]) -> List<Shaker> {
  claim every shaker in result { @shakes_at(shaker.part, shaker.order, turns) }
  claim every shaft, name in @shafts {
    any shaker in result {
      shaker.part.is_shaft(name) and is_multiple(shaker.order, 1, shaft, turns)
    }
  }

  claim every wheel in @wheels {
    any shaker in result {
      shaker.part.is_wheel(wheel) and is_multiple(shaker.order, wheel.teeth, wheel.shaft, turns)
    }
  }

  var shakers = List<Shaker>()
  for shaft, name in @shafts {
    shakers.push(Shaker { part: Part { name, teeth: none }, order: turns[shaft].lowest_terms() })
  }

  for wheel in @wheels {
    part = Part { name: wheel.name, teeth: wheel.teeth }
    shakers.push(Shaker { part, order: wheel.strikes(turns).lowest_terms() })
  }

  shakers
}

fn group_by_order(shakers: [Shaker]) -> List<Ray> {
  claim every shaker in shakers {
    any ray in result { ray.order == shaker.order and ray.parts.has(shaker.part) }
  }

  claim every ray in result {
    ray.parts.size > 0
      and every part in ray.parts { shakers.has(Shaker { part, order: ray.order }) }
  }

  shakers
    .group_by(shaker => shaker.order)
    .map((order, group) => { Ray { order, parts: group.map(shaker => shaker.part) } })
}
