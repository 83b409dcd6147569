// The library ignores a body that a handler doesn't ask for, though whoever sent it has probably
// asked for something else. So a handler that writes, and has no use for one, takes a NoBody.
import error
import json { Json }
import server/http

// `{}` counts as no body.
pub data NoBody {}

pub NoBody is http.Input {
  source = :body

  fn read(request: http.Request, _name: Str) -> NoBody {
    bytes = request.any_sent().body()
    if bytes.is_empty() or is_empty_object(bytes) { return NoBody {} }
    fail error.bad_request("This request takes no body.")
  }
}

data Empty is Json {}

fn is_empty_object(bytes: [u8]) -> Bool {
  _ = json.decode_strict<Empty>(bytes) catch _ { return false }
  true
}
