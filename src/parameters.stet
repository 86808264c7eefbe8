// For routes where a misspelled parameter would do harm, since the library skips one.
import error
import url
import server/http { Request }

// Fails with 400 at the first that isn't known, and gives its name as the field.
pub fn refuse_unknown(request: Request, reason: error.Sentence, is_known: fn(Str) -> Bool) {
  (_, query) = request.target().cut('?')
  for param in url.parse_query(query else "") {
    if not is_known(param.name) { fail error.with_field(error.bad_request(reason), param.name) }
  }
}
