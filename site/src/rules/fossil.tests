import ./block { Block }
import ./scan { is_one_body }

fn grown(side: Side, seed: Int) -> Fossil {
  var rng = random.new(seed)
  grow(side, edit rng)
}

test "a fossil is one body that fills a fair share of its block" {
  block = Block(each(4..=6))
  for seed in 0..40 {
    bone = grown(block.side, seed).bone()
    expect is_one_body(block.solid, bone)
    expect 20 <= bone.count(is_bone => is_bone) * 100 / bone.size <= 45
  }
}

test "the spine and each limb run from face to face" {
  fossil = grown(each(4..=6), each(0..10))
  expect fossil.is_intact()
  for run in fossil.limbs + [fossil.spine] {
    expect run.size >= 2 and fossil.spine.has(run[0])
    for i in 1..run.size { expect steps.has(run[i].minus(run[i - 1])) }
  }
}

test "the spine curls back on itself in at least two directions" {
  spine = grown(each(4..=6), each(0..20)).spine
  taken = Set.of(List.filled_by(spine.size - 1, i => spine[i + 1].minus(spine[i])))
  expect taken.size >= 5
}
