test "the egg is spliced from the mother, and the pollen from the father" {
  var seeds = [u64(0); 4]
  breed<1>([0x11, 0x22, 0x44, 0x88], [1, 0], [0, 0], [0x0f, 0xf0, 0x00, 0xff], edit seeds)
  expect seeds == [0x48, 0x21, 0x11, 0x22]
}

test "each word of a wide plant follows its own mask" {
  parents: [u64; 8] = [0x11, 0x22, 0x33, 0x44, 0x55, 0x66, 0x77, 0x88]
  var seeds = [u64(0); 8]
  breed<2>(parents, [1, 0], [0, 0], [0x0f, 0xf0, 0x00, 0xff, 0xff, 0x00, 0xf0, 0x0f], edit seeds)
  expect seeds == [0x57, 0x86, 0x11, 0x44, 0x33, 0x22, 0x31, 0x24]
}

test "a crossover changes one mask, from there to the end of the next column" {
  (plant, word, is_pollen) = (each(0, 7, 8, 10), each(0..4), each(false, true))
  var crossovers = List.filled(length<4>(11), u64(0)), masks = List.filled(length<4>(11), u64(5))
  crossovers[run_start(11, word) + plant + 11 * Int(is_pollen)] = 1
  for is_first in [true, false] {
    make_masks<4>(crossovers, 11, is_first, edit masks)
    for i in 0..11 {
      for k in 0..4 {
        mask = if i == plant and (k >= word or not is_first) { u64.max_value() } else { 0 }
        expect pair_at<4>(masks, i, k)
          == if is_pollen {
            Pair { maternal: 0, paternal: mask }
          } else {
            Pair { maternal: mask, paternal: 0 }
          }
      }
    }

    crossovers.fill(0)
  }
}

test "an inbred plant has its maternal string twice" {
  var column = [u64(0); 8]
  inbreed<2>([1, 2, 3, 4, 5, 6, 7, 8], [10, 9], 10, edit column)
  expect column == [1, 2, 3, 4, 5, 6, 5, 6]
}
