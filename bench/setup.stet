// What the benchmarks share.

import octree { Bounds, Position }

pub data BadArgument { program: Text }

BadArgument is Shown {
  fn text(self) -> Text { "usage: {@program} [POINTS]" }
}

// Returns the number of points that the command line asks for, if it gives one.
pub fn points_asked(program: Str, usual: Size, least: Size = 1) -> Size {
  asked = match Env.args() {
    [] => return usual
    [argument] => argument.to_int()
    else => none
  }

  if asked is some(number) and number >= least and Size.of(number) is some(size) { return size }
  fail BadArgument { program }
}

// Returns a box whose sides all have one length.
pub fn box_around(center: Position, side: F64) -> Bounds {
  half = side / 2.0
  Bounds {
    low: Position { x: center.x - half, y: center.y - half, z: center.z - half },
    high: Position { x: center.x + half, y: center.y + half, z: center.z + half },
  }
}
