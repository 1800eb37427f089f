test "the shards and beads fill the wing, with no gap and no overlap" {
  for x in -40..40 {
    for y in -135..0 {
      spot = point(F64(x) + 0.37, F64(y) + 0.41)
      expected = if outline.contains(spot) { 1 } else { 0 }
      expect (shards + beads).count(shard => shard.contains(spot)) == expected
    }
  }
}
