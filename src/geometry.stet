// The plain values that callers and the coder share.

// A place in the scan's own units, such as meters.
pub data Position { x: F64, y: F64, z: F64 }

// A box whose sides are parallel to the axes.
pub data Bounds { low: Position, high: Position }

pub data Color { red: u8, green: u8, blue: u8 }

// One scanned point.
pub data Point { position: Position, color: Color }

// Returns a power of two that brings a finite length near to 1. A length above zero ends up between
// 2^-51 and 4.
pub fn unit_scale(length: F64) -> F64 {
  exponent = min((length.bits() >> 52) & 2047, 2045)
  F64.from_bits((2046 - exponent) << 52)
}
