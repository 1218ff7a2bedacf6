// Why a request was refused. A refused request changes nothing.

pub type Code =
  | syntax     // The request isn't in its command's form.
  | range      // A number is outside its limits.
  | duplicate  // Two catalog entries have the same name.
  | busy       // The catalog or the outfeed can't change while it's in use.
  | full       // No more loads can wait.
  | expired    // The reports that a poll asks for are no longer kept.
  | restarted  // A request names some other run of the server.
  | absent     // That stack isn't waiting, or that linen isn't in the catalog.
  | yours      // That stack has already been taken, in this packer's name.
  | blocked    // The outfeed has no room for the stacks that the request would finish.

// Programs act on the code, and the message is for people. It never quotes unchecked input.
pub data Refusal { code: Code, message: Text }

pub fn refuse(code: Code, message: Str) -> never { fail Refusal { code, message } }
