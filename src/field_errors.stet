// Errors whose message quotes what the client sent. The client sees the message, and the log
// doesn't.
import error
import json { Json }
import server/http { Request, Response }

pub fn bad_field(field: Str, message: Str) -> error.Error {
  failure = error.with_field(error.bad_request("isn't valid", code: "invalid"), field)
  error.with_sentence(failure, `{message}`, [("message", message)])
}

data Body is Json { error: Text, message: Text, field: Text }

pub fn respond(request: Request, failure: error.Error) -> Response {
  (_, values) = failure.sentence() else return http.coded_errors(request, failure)
  [("message", message)] = values else return http.coded_errors(request, failure)
  field = error.field_of(failure)
  body = Body { error: failure.client_code(), message: "{field}: {message}", field }
  http.json(failure.status, json.encode(body))
}
