// Names for the damselflies that a player breeds.

const names = [
  "Opal", "Wren", "Saffron", "Juniper", "Cobalt", "Thistle", "Garnet", "Sorrel", "Lumen", "Clover",
  "Beryl", "Tansy", "Prism", "Willow", "Jasper", "Sedge", "Topaz", "Fennel", "Glimmer", "Rowan",
  "Agate", "Yarrow", "Tinsel", "Hazel", "Zircon", "Bramble", "Flicker", "Laurel", "Quartz",
  "Minnow", "Peridot", "Teasel", "Dapple", "Linden", "Mica", "Nettle", "Sequin", "Aspen", "Jade",
  "Burdock",
]

// When the names run out, they start again as "Opal 2".
pub fn name_for(number: Size) -> Text {
  (name, round) = (names[number % names.size], number / names.size + 1)
  if round == 1 { name } else { "{name} {round}" }
}

expect name_for(0) == "Opal" and name_for(41) == "Wren 2"
expect Set.of(List.filled_by(200, name_for)).size == 200
