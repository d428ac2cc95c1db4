// The input of a write that takes no body. The library ignores a body unless the handler reads it,
// so a caller who asked for part of a write, or for none, would get all of it.
import json
import server/http

pub type NoBody = http.Body where says_nothing(it.bytes), "has to be empty or \{}"

fn says_nothing(body: [u8]) -> Bool {
  if body.is_empty() { return true }
  sent = json.parse(body) catch _ { return false }
  sent.root().json() == `{}`
}
