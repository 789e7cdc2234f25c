import random
import ../rules/fossil { grow }

test "the skeleton passes through every bone cube, and strays from none" {
  var rng = random.new(each(0..10))
  fossil = grow(each(4..=6), edit rng)
  places = fossil.spine + fossil.jaw + fossil.limbs.flat_map(limb => limb)
  cubes = places.map(place => point_of(fossil.side, place))
  balls = sculpt(fossil).flat_map(bone => bone.strands).flat_map(strand => strand)
  for cube in cubes {
    expect balls.any(it => (it.center - cube).max_abs_component() < 0.5)
  }

  for it in balls {
    expect cubes.any(cube => (it.center - cube).max_abs_component() < 1.0)
  }
}
