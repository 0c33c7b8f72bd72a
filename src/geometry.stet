// The plain values that callers and the coder share.

// A place in the scan's own units, such as meters.
pub data Position { x: F64, y: F64, z: F64 }

// A box whose sides are parallel to the axes.
pub data Bounds { low: Position, high: Position }

pub data Color { red: u8, green: u8, blue: u8 }

// One scanned point.
pub data Point { position: Position, color: Color }
