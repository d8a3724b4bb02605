// No POST reads a query parameter, so one that's sent is refused before any route can ignore it.
import error
import url
import server/http
import ./access { User }

// The server's order of checks, with this one ahead of a route's own.
pub data RefusedOnPost {}

pub RefusedOnPost is http.Order<User> {
  fn answer(self, edit arrived: http.Arrived<User>, steps: http.OrderSteps<User>) -> http.Response {
    arrived.require_path()
    route = arrived.require_route()
    if route.method == "POST" and first_parameter(arrived.request().target()) is some(name) {
      arrived.require_caller()
      fail error.with_field(error.bad_request("a POST takes no query parameter"), name)
    }

    arrived.run(steps, route)
  }
}

fn first_parameter(target: Str) -> Text? {
  (_, query) = target.cut('?')
  (try url.parse_query(try query).first()).name
}
