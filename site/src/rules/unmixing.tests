fn mixed(doses: [Int]) -> Light {
  Pigment.azure.glass(doses[0])
    .through(Pigment.rose.glass(doses[1]))
    .through(Pigment.gold.glass(doses[2]))
}

expect advise(mixed([0, 20, 0]), mixed([8, 0, 8])).in_words()
  == "more azure and gold, and less rose"

test "the advice names just the pigments that differ, and the right way round" {
  mixtures = List.filled_by(27, n => [8 * (n % 3), 8 * (n / 3 % 3), 8 * (n / 9)])
  for seen in mixtures {
    for wanted in mixtures {
      if seen == wanted { continue }
      advice = advise(mixed(seen), mixed(wanted))
      expect advice.more == Pigment.all.filter(it => wanted[Int(it)] > seen[Int(it)])
      expect advice.less == Pigment.all.filter(it => wanted[Int(it)] < seen[Int(it)])
    }
  }
}
