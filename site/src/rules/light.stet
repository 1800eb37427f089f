// Light, and what colored glass does to it.

pub const full = 255

pub type Level = Int where 0 <= it <= full

// A piece of glass is described by a Light too: the one that's left when the lamp shines through
// it.
pub data Light { red: Level, green: Level, blue: Level }

pub const lamp = Light { red: full, green: full, blue: full }
pub const clear_glass = lamp

pub fn Light.is_no_brighter_than(self, other: Light) -> Bool {
  claim result == (@red <= other.red and @green <= other.green and @blue <= other.blue)

  not (@red > other.red or @green > other.green or @blue > other.blue)
}

// The light that's left after passing through some glass. A canvas's "multiply" does the same sum.
pub fn Light.through(self, glass: Light) -> Light {
  claim result.is_no_brighter_than(self) and result.is_no_brighter_than(glass)
  claim if glass == clear_glass { result == self }
  claim if self == lamp { result == glass }
  claim is_share(result.red, @red, glass.red)
    and is_share(result.green, @green, glass.green)
    and is_share(result.blue, @blue, glass.blue)

  Light { red: dim(@red, glass.red), green: dim(@green, glass.green), blue: dim(@blue, glass.blue) }
}

// Whether `left` is `passed` 255ths of `level`, to the nearest whole number.
spec fn is_share(left: Int, level: Int, passed: Int) -> Bool {
  (255 * left - level * passed).abs() <= 127
}

fn dim(level: Level, passed: Level) -> Level {
  claim result <= level and result <= passed
  claim is_share(result, level, passed)

  (level * passed + full / 2) / full
}

// How far apart two colors are, in the channel where they differ most.
pub fn Light.distance(self, other: Light) -> Level {
  claim (result == 0) == (self == other)

  max((@red - other.red).abs(), max((@green - other.green).abs(), (@blue - other.blue).abs()))
}

pub fn Light.css(self) -> Text { "rgb({@red} {@green} {@blue})" }
