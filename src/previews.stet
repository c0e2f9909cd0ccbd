// Refuses a write that may be asking for a preview in a way that its route wouldn't notice. Every
// request comes through here, so a new route has no preview until it's listed.
import error
import json
import multipart
import url
import server/http { Request, Response }

// These read `preview` from their body, and refuse a body that they can't read.
const routes_with_previews: List<Text> = [
  "/workers/:name/receipts",
  "/workers/:name/receipts/:id/returns",
  "/workers/:name/receipts/:id/exchanges",
  "/seasons/:number/close",
]

// `max_body` is the largest body that the routes without a preview take.
pub data Screen { max_body: Size }

pub Screen is http.Order<Text> {
  fn answer(self, edit arrived: http.Arrived<Text>, steps: http.OrderSteps<Text>) -> Response {
    arrived.require_path()
    route = arrived.require_route()
    if not route.writes { return arrived.run(steps, route) }

    if arrived.request().target().cut('?').1 is some(query) and not query.is_empty() {
      fail error.bad_request("Only a GET takes a query.", code: "unexpected_query")
    }

    if not routes_with_previews.has(arrived.pattern(route)) {
      arrived.read_body(steps, @max_body) catch too_large {
        arrived.require_caller()  // A 401 or a 403 comes first, as on the other routes.
        fail too_large
      }

      if has_preview(arrived.request(), arrived.body()) {
        refusal = error.bad_request("isn't a known field", code: "unknown_name")
        fail error.with_field(refusal, "preview")
      }
    }

    arrived.run(steps, route)
  }
}

// Only the names of fields count, since a password may be any word.
fn has_preview(request: Request, body: [u8]) -> Bool {
  if request.header("content-type") is some(kind) and multipart.is_form(kind) {
    fields = multipart.read_fields(kind, body) catch _ { return body.contains("preview") }
    return fields.any(((name, _)) => name == "preview")
  }

  text = body.utf8_lossy()
  if json.Doc.read_json(text) is some(doc) and doc.root().as_object() is not none {
    return doc.root().get("preview") is not none
  }

  // Garbled JSON has no fields to go by. Anything else is read as a form.
  if looks_like_json(text) { return text.contains("preview") }
  url.parse_query(text).any(field => field.name.contains("preview"))
}

// JSON opens with a brace, before any equals sign that it has. A form opens with a field's name and
// an equals sign, so a brace in one of its values, such as a password, only comes after that.
fn looks_like_json(text: Str) -> Bool {
  (before_equals_sign, _) = text.cut('=')
  before_equals_sign.has('{')
}

expect looks_like_json(`{note:a=b,preview:true}`) and looks_like_json(`"{preview:true}"`)
expect not looks_like_json(`name=ann&password={preview}`)
