// Refusals that name what the client sent, such as a rule or a parameter.
import error { Error }
import json
import server/http { Request, Response }

// A 422, whose message goes to the client and not to the log.
pub fn unprocessable(code: error.Sentence, message: Str) -> Error {
  error.with_sentence(error.new(422, code: code), `{message}`, [("message", message)])
}

// Makes the response for any failure.
pub fn respond(request: Request, failure: Error) -> Response {
  some((_, [("message", message)])) =
    failure.sentence() else return http.coded_errors(request, failure)
  body = json.object().put("error", failure.client_code()).put("message", message).finish()
  http.json(failure.status, body)
}
