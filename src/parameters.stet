// Which query parameters each route takes. The library would ignore any other, so a misspelled
// filter would match everything.
import error
import url
import server/http

// A route that isn't listed takes none.
table taken_by(method: Str, route: Str) -> [Str] {
  "GET" or "HEAD" | "/questionnaires"          => ["after", "limit"]
  "GET" or "HEAD" | "/interviews"              => ["after", "limit", "questionnaire_id", "respondent"]
  "PUT"           | "/questionnaires/:id"      => ["version"]
  "POST"          | "/questionnaires/:id/open" => ["version"]
  _               | _                          => []
}

// Fails with 400, naming the first parameter that the request's route doesn't take.
pub fn refuse_unknown(request: http.Request) {
  query = request.target().cut('?').1 else return
  taken = taken_by(request.method, request.route())
  for parameter in url.parse_query(query) {
    if not taken.has(parameter.name) {
      fail error.with_field(error.bad_request("isn't a parameter of this route"), parameter.name)
    }
  }
}
