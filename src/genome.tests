fn starts(traits: Size, chromosomes: Count) -> List<Int> {
  List.filled_by(traits, at => at).filter(at => starts_chromosome(at, traits, chromosomes))
}

test "traits are divided evenly among the chromosomes" {
  expect starts(10, 1) == [0]
  expect starts(10, 3) == [0, 4, 7]
  expect starts(3, 12) == [0, 1, 2]
}

test "only the last word has unused bits" {
  expect trait_bits<4>(0, 66) == [u64.max_value(), 3, 0, 0]
  expect trait_bits<2>(0, 64) == [u64.max_value(), 0]
  expect trait_bits<2>(1, 129) == [1, 0]
}

test "each chosen trait has its own bit" {
  expect pack(List.filled_by(129, at => at is 0 | 63 | 65)) == [1 | (u64(1) << 63), 2, 0]
  expect pack(List.filled(64, true)) == [u64.max_value()]
}

test "a group has a part in each word that it reaches" {
  expect group_parts([2, 127, 1]) == [
    [GroupPart { group: 0, traits: 3 }, GroupPart { group: 1, traits: ~u64(3) }],
    [GroupPart { group: 1, traits: u64.max_value() }],
    [GroupPart { group: 1, traits: 1 }, GroupPart { group: 2, traits: 2 }],
  ]
}
