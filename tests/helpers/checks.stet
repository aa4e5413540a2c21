// What the programs in real_sizes/ use in place of `expect`, which only a test can.

// The rule is printed first, since an optimized build leaves the values out of a panic's message.
pub fn check(holds: Bool, rule: Str) {
  if holds { return }

  Console.print("it isn't true that {rule}")
  panic("a check failed")
}
