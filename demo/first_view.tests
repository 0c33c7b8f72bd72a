const readme: Str = embed "../README.md"
const source: Str = embed "first_view.stet"

// Returns the first block of some kind in README.md.
fn block(kind: Str) -> Text {
  start = readme.cut_text("```{kind}\n").1
  start?.cut_text("```").0 else panic("the README has such a block")
}

test "this is the example in README.md, and it prints what that says" {
  expect source.ends_with(block("stet").replace("import scans/octree", "import octree"))

  expect main() == 0
  expect Console.print.calls.map(call => "{call.args.t}\n").join("") == block("text")
}
