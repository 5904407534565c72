// The reasons that a request can be refused, each with its code in the protocol.
import error

pub table Refusal | code: u8 {
  malformed       | 1   // The frame isn't a request.
  bad_token       | 2   // The token is wrong, or has been replaced.
  forbidden       | 3   // The caller isn't signed in with the role that the request needs.
  out_of_range    | 4   // A field has a value that the protocol doesn't allow.
  try_later       | 5   // There's no room, or the disk is failing, and nothing was done.
  unconfirmed     | 6   // Saving failed in a way that may have kept the whole change.
  no_paint        | 7   // The stroke needs more paint than the painter has.
  too_large       | 8   // The line or the fill has more pixels than its limit.
  no_such_painter | 9   // Nobody is enrolled with that name.
  nothing_to_undo | 10  // The connection has no stroke to take back.
  name_taken      | 11  // Someone is already enrolled with that name.
  held_up         | 12  // The strike is saved, but failed saves are keeping it from finishing.
}

// What a caller is told when the store fails their request.
pub fn Refusal.for_failure(failure: error.Error) -> Refusal {
  if failure.had_no_effect() { :try_later } else { :unconfirmed }
}
