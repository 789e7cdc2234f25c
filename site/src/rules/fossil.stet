// Grows a creature inside the block: a skull, a spine that curls around the middle, and limbs.
import json { Json }
import random { Rng }
import ./grid { Place, Side, cell_at, steps }

const spines_tried = 24

// The spine's first cubes are the snout and the back of the skull.
pub const skull_length = 2

// The jaw lies alongside the skull. Each limb starts at the cube of the spine that it hangs from.
pub data Fossil { side: Side, spine: List<Place>, jaw: List<Place>, limbs: List<List<Place>> = [] }
pub Fossil is Json

pub fn Fossil.bone(self) -> List<Bool> {
  var bone = List.filled(@side * @side * @side, false)
  for place in @spine + @jaw + @limbs.flat_map(limb => limb) { bone[cell_at(@side, place)] = true }
  bone
}

// A fossil that's read from the notebook may have been damaged.
pub fn Fossil.is_intact(self) -> Bool {
  @spine.size > skull_length and (@limbs + [@spine]).all(run => is_unbroken(@side, run))
}

fn is_unbroken(side: Side, run: [Place]) -> Bool {
  if run.size < 2 or not run.all(place => place.is_inside(side)) { return false }
  for i in 1..run.size {
    if not steps.has(run[i].minus(run[i - 1])) { return false }
  }

  true
}

// These grow more slowly than the block does, so that a large skeleton isn't a thicket.
fn longest_spine(side: Side) -> Int { 6 * side - 10 }
fn enough_bone(side: Side) -> Int { side * side * 3 / 2 }

// The spine turns from `across` toward `along`, and climbs slowly toward `up`.
type Coil { across: Place, along: Place, up: Place }

pub fn grow(side: Side, edit rng: Rng) -> Fossil {
  coil = random_coil(edit rng)
  bodies = List.filled_by(spines_tried, _ => grow_spine(side, coil, edit rng))
  var fossil = bodies.max_by(body => curliness(body, coil)) else panic("no spine was tried")
  fossil.grow_limbs(edit rng)
  fossil
}

fn random_step(square_to: [Place], edit rng: Rng) -> Place {
  choices = steps.filter(step => square_to.all(other => step.dot(other) == 0))
  choices[rng.below(choices.size)]
}

fn random_coil(edit rng: Rng) -> Coil {
  across = random_step([], edit rng)
  along = random_step([across], edit rng)
  Coil { across, along, up: random_step([across, along], edit rng) }
}

// How far a step from `place` goes around the middle of the block and up the coil.
fn Coil.progress(self, side: Side, place: Place, step: Place) -> Int {
  // This is doubled, since the middle may lie between cubes.
  outward = place.plus(place).minus(Place { x: side - 1, y: side - 1, z: side - 1 })
  around = outward.dot(@across) * step.dot(@along) - outward.dot(@along) * step.dot(@across)

  // Staying out of a large block's corners keeps the curl round.
  next = outward.plus(step).plus(step)
  is_in_corner = next.dot(@across).pow(2) + next.dot(@along).pow(2) > side * (side + 1)
  if is_in_corner { -side } else { around + step.dot(@up) }
}

fn curliness(fossil: Fossil, coil: Coil) -> Int {
  var total = 0
  for i in 1..fossil.spine.size {
    from = fossil.spine[i - 1]
    total += coil.progress(fossil.side, from, fossil.spine[i].minus(from))
  }

  total
}

// The skull is level and in the top layer, so that it can be admired once it's dug out.
fn random_skull(side: Side, edit rng: Rng) -> Fossil {
  down = Place { x: 0, y: 1, z: 0 }
  loop {
    snout = Place { x: rng.below(side), y: 0, z: rng.below(side) }
    back = snout.plus(random_step([down], edit rng))
    if back.is_inside(side) {
      return Fossil { side, spine: [snout, back], jaw: [snout.plus(down), back.plus(down)] }
    }
  }
}

fn grow_spine(side: Side, coil: Coil, edit rng: Rng) -> Fossil {
  var fossil = random_skull(side, edit rng)
  while fossil.spine.size < longest_spine(side) {
    tip = fossil.spine[fossil.spine.size - 1]
    scored = fossil.free_steps(tip)
      .map(step => (step, coil.progress(side, tip, step) + rng.below(side + 1)))
    (best, _) = scored.max_by(((_, score)) => score) else break
    fossil.spine.push(tip.plus(best))
  }

  fossil
}

// The neck and the end of the tail are left bare.
fn Fossil.grow_limbs(edit self, edit rng: Rng) {
  var roots: List<Place> = []
  for i in skull_length + 1..@spine.size - 2 { roots.push(@spine[i]) }
  rng.shuffle(edit roots)

  for root in roots {
    if @bone().count(is_bone => is_bone) >= enough_bone(@side) { return }
    if not @free_steps(root).is_empty() { @grow_limb(root, edit rng) }
  }
}

fn Fossil.grow_limb(edit self, root: Place, edit rng: Rng) {
  @limbs.push([root])
  var tip = root
  for _ in 0..rng.between(3, 4) {
    step = rng.choice(@free_steps(tip)) else return
    tip = tip.plus(step)
    @limbs[@limbs.size - 1].push(tip)
  }
}

// The steps from `tip` to a cube that touches no other bone. Keeping the bones apart leaves just
// one way between any two of them, which is what makes joining them up worth thinking about.
fn Fossil.free_steps(self, tip: Place) -> List<Place> {
  bone = @bone()
  steps.filter(step => {
    next = tip.plus(step)
    around = steps.map(other => next.plus(other)).filter(place => place.is_inside(@side))
    next.is_inside(@side)
      and not bone[cell_at(@side, next)]
      and around.count(place => bone[cell_at(@side, place)]) == 1
  })
}
