// What the scripts in this folder share.

pub data WrongAnswer { what: Text }

pub fn check(is_right: Bool, what: Str) {
  if not is_right { fail WrongAnswer { what } }
}
