import ./genes { Gene, WingGenes }
import ./judge { judge }
import ./odds { perfect_eggs }
import ./samples { picture_of, wild_stock }

fn can_supply(stock: [WingGenes], wanted: WingGenes) -> Bool {
  is_stocked(stock.map(it => it.pattern), wanted.pattern)
    and is_stocked(stock.map(it => it.tint), wanted.tint)
    and is_stocked(stock.map(it => it.lean), wanted.lean)
}

fn is_stocked<T: Equal>(stock: [Gene<T>], wanted: Gene<T>) -> Bool {
  stock.any(it => it.has(wanted.from_mother)) and stock.any(it => it.has(wanted.from_father))
}

test "the wild stock always has every gene that the open emblem needs" {
  for finished in 0..200 {
    (stock, wanted) = (wild_stock(finished), commission(finished).emblem.genome)
    expect can_supply(stock.map(fly => fly.genome.front), wanted.front)
    expect can_supply(stock.map(fly => fly.genome.back), wanted.back)
  }
}

test "a nymph with an emblem's genes can be fed the emblem's meals" {
  for finished in 0..200 {
    emblem = commission(finished).emblem
    expect Pigment.all.all(it => emblem.diet.meals(it) == 0 or emblem.genome.makes(it))
  }
}

test "no wild damselfly satisfies a regular collector" {
  for finished, regular in regulars {
    emblem = regular.emblem.picture()
    for fly in wild_stock(finished) {
      expect not judge(picture_of(fly.genome, diet: fly.diet), emblem).is_accepted()
    }
  }
}

test "no child of two wild damselflies shows all the traits of a regular's emblem" {
  for finished, regular in regulars {
    stock = wild_stock(finished)
    for a, mother in stock {
      for father in stock[..a] {
        expect perfect_eggs(mother.genome, father.genome, regular.emblem.genome) == 0
      }
    }
  }
}

test "every regular's emblem needs feeding" {
  for regular in regulars {
    unfed = picture_of(regular.emblem.genome, diet: Diet {})
    expect not judge(unfed, regular.emblem.picture()).is_accepted()
  }
}

test "travelers ask for many different emblems" {
  expect Set.of(List.filled_by(20, i => commission(regulars.size + i).emblem.title)).size >= 18
}
