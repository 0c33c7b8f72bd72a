// The versions of the format, and all that differs among them. grid.stet says what a centered cell
// is, and link.stet what a scrambled checksum is.

pub table Version | number: u8 | has_centered_cells: Bool | scrambles_checksums: Bool {
  v1              | 1          | false                    | false
  v2              | 2          | true                     | false
  v3              | 3          | true                     | true
}

// The version that the encoder writes.
pub const latest_version = Version.v3

pub fn Version.numbered(number: u8) -> Version? {
  Version.all.first_where(version => version.number == number)
}
