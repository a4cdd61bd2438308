test "each lane gives xoshiro256++'s published sequence" {
  var dice = Dice.of([1; lanes], [2; lanes], [3; lanes], [4; lanes])
  for word in [
    u64(41_943_041),
    58_720_359,
    3_588_806_011_781_223,
    3_591_011_842_654_386,
    9_228_616_714_210_784_205,
  ] {
    expect dice.roll() == [word; lanes]
  }
}

test "the lanes start apart" {
  var rng = random.new(1)
  var dice = Dice(edit rng)
  expect Set.of(dice.roll()).size == lanes
}
