// What a script has in place of a test's `expect`.

pub fn insist(holds: Bool, rule: Str) {
  if holds { return }
  Log.line("broken: {rule}")  // An optimized build's panic wouldn't say which.
  panic("a rule was broken")
}
