// Why a request was refused. PROTOCOL.md says what a client should do about each.

pub table Refusal | code: u8 {
  malformed       | 1  // It isn't a request, or a field is out of range.
  full            | 2  // A quota has been reached, or the server has no room.
  unavailable     | 3  // The change couldn't be confirmed, and may or may not have been saved.
  denied          | 4  // The token isn't one for that role.
  out_of_order    | 5  // A record's time is before that of a record with a lower number.
  conflict        | 6  // A different record already has that number.
  not_found       | 7  // There's no such marker, or no wait to mark.
}
