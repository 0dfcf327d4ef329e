// Refusals that name what the client sent, such as a rule or a parameter.
import error { Error }
import json
import url
import server/http { Request, Response }

// A 422, whose message goes to the client and not to the log.
pub fn unprocessable(code: error.Sentence, message: Str) -> Error {
  error.with_sentence(error.new(422, code: code), `{message}`, [("message", message)])
}

// The library refuses an unknown field in a body, but ignores one in a query. So each handler for
// spacecraft and batches begins by saying here which fields it takes.
pub fn limit_query_to(request: Request, fields: [Str]) {
  query = request.target().cut('?').1 else return
  unknown = url.parse_query(query).first_where(sent => not fields.has(sent.name)) else return
  refusal = error.bad_request("isn't a field of this route's query", code: "unknown_name")
  fail error.with_field(refusal, unknown.name)
}

// Makes the response for any failure.
pub fn respond(request: Request, failure: Error) -> Response {
  some((_, [("message", message)])) =
    failure.sentence() else return http.coded_errors(request, failure)
  body = json.object().put("error", failure.client_code()).put("message", message).finish()
  http.json(failure.status, body)
}
