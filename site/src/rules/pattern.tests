import ./shape { point }

fn covers(pattern: Pattern, x: F64, y: F64) -> Bool { pattern.shape().contains(point(x, y)) }

expect covers(:orb, 5.0, -5.0) and not covers(:orb, 20.0, 0.0)
expect covers(:moon, -14.0, 5.0) and not covers(:moon, 5.0, -5.0)
expect covers(:heart, 10.0, -14.0) and not covers(:heart, 0.0, -14.0)
expect covers(:tide, 0.0, 20.0) and not covers(:tide, 0.0, 0.0)
expect covers(:halo, 30.0, 0.0) and not covers(:halo, 20.0, 0.0)
expect covers(:night, 0.0, 0.0) and not covers(:night, 21.0, -12.5)
expect covers(:wash, each(-40.0, 40.0), each(-40.0, 60.0))
