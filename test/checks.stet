// What the scripts in this folder share.

pub fn check_that(is_true: Bool, what: Str) {
  if is_true { return }

  // A built program's panic doesn't print the values in its message.
  Log.line("expected that {what}")
  panic("a check failed")
}
