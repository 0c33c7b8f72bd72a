// A script in test/ has no `expect`, so it fails with the rule that broke.

pub data Broken { rule: Text }

pub fn confirm(holds: Bool, rule: Str) {
  if not holds { fail Broken { rule } }
}
