// Inputs that refuse what a route doesn't take, which the server's library would otherwise skip.
// Every write to files, folders or the trash takes a `NoParams` or a `NoParamsBut`, and either its
// body or a `NoBody`. The one for parameters goes first, so that a refusal names the stray one.
import error
import format
import url
import server/http { Request }

pub data NoParams {}

pub NoParams is http.Input {
  source = :query

  fn read(request: Request, _name: Str) -> NoParams {
    check_params(request, [])
    NoParams {}
  }
}

// Allows only Q's fields. The handler takes the Q as well, where the request search can see it.
pub data NoParamsBut<Q> {}

pub NoParamsBut<Q: http.Query> is http.Input {
  source = :query

  fn read(request: Request, _name: Str) -> NoParamsBut<Q> {
    check_params(request, param_names<Q>)
    NoParamsBut<Q> {}
  }
}

const param_names<Q: http.Query>: [Str] = format.names_of<Q, http.InQuery>()

fn check_params(request: Request, taken: [Str]) {
  (_, query) = request.target().cut('?')
  for param in url.parse_query(query else "") {
    if not taken.has(param.name) {
      unknown = error.bad_request("isn't a parameter of this route", code: "unknown_name")
      fail error.with_field(unknown, param.name)
    }
  }
}

// A body that's empty, or is the `{}` that some clients always send.
pub data NoBody {}

pub NoBody is http.Input {
  source = :body

  fn read(request: Request, _name: Str) -> NoBody {
    body = request.any_sent().body()
    if not body.is_empty() and not is_empty_object(body) {
      fail error.bad_request("This route takes no body.")
    }

    NoBody {}
  }
}

fn is_empty_object(body: [u8]) -> Bool {
  body.trim().strip_prefix("\{")?.trim() is some(rest) and rest == "}"
}
