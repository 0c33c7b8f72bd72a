// Why a file can't be read.
pub type BadFile =
  | not_an_octree  // It doesn't begin as this format does.
  | unknown_version(u8)
  | truncated     // Some of the bytes that were asked for are missing.
  | bad_checksum  // Bytes have changed, or are from another place or another file.
  | malformed     // The checksums are right, but no encoder would write these bytes.

BadFile is Shown {
  fn text(self) -> Text {
    match self {
      :not_an_octree => "this isn't an octree file"
      :unknown_version(version) => "the octree file has version {version}, which isn't supported"
      :truncated => "part of the octree file is missing"
      :bad_checksum => "the octree file is damaged, as a checksum is wrong"
      :malformed => "the octree file describes an impossible tree"
    }
  }
}
