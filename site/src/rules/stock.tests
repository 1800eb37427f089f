import ./genes { Genome }
import ./pigment { Diet }
import ./samples { on_amber, wild_stock }
import ./wild { founders }

fn patterns(book: [Damselfly], wing: Wing) -> List<Pattern> {
  Pattern.all.filter(it => gives_pattern(book, wing, it))
}

fn leans(book: [Damselfly], wing: Wing) -> List<Int> {
  [-2, -1, 0, 1, 2].filter(it => gives_lean(book, wing, it))
}

fn wild(genome: Genome) -> Damselfly { Damselfly { name: "Stray", genome, diet: Diet {} } }

test "the founders give two patterns and every tint to each pair of wings, but no lean" {
  expect patterns(founders, :front) == [:orb, :moon] and patterns(founders, :back) == [:rays, :wash]
  wing = each(Wing.all)
  expect Pigment.all.all(it => gives_tint(founders, wing, it)) and leans(founders, wing) == [0]
}

test "Zephyr's one right lean in back can be taken twice" {
  expect leans(wild_stock(4), each(Wing.all)) == [0]
  expect leans(wild_stock(5), each(Wing.all)) == [0, 1, 2]
  expect leans(wild_stock(6), each(Wing.all)) == [-2, -1, 0, 1, 2]
}

test "a hidden copy counts, but only for its own pair of wings" {
  selene = founders[..1]
  expect patterns(selene, :back) == [:rays, :wash]
  expect gives_tint(selene, :back, :gold) and not gives_tint(selene, :front, :gold)
}

test "a left and a right give upright, but not one step" {
  book = [wild(on_amber(:moon, lean: :left)), wild(on_amber(:moon, lean: :right))]
  expect leans(book, :front) == [-2, 0, 2] and leans(book, :back) == [0]
}
