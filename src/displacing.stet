// A coordinator's say-so that a change may send products to the waiting list, and the refusal of a
// change that would do that without it.
import error
import json { Json }
import server/http { Request, Response }
import ./catalog { Code }

type Answer = Text where it == "true" or it == "false", "must be true or false"

pub type Consent { displace: Answer = "false" }
pub Consent is http.Query

pub fn Consent.is_given(self) -> Bool { @displace == "true" }

// The products that one shelf would lose.
pub data Loss { shelf: Text, products: List<Code> }
pub Loss is Json

data Refusal is Json { error: Text, message: Text, displaced: List<Loss> }

// An Error has no field for the losses, so it carries its whole body for `respond_to_error`.
pub fn would_displace(take displaced: List<Loss>) -> error.Error {
  body = json.encode(Refusal {
    error: "would_displace",
    message: "That would send products to the waiting list. To allow it, add ?displace=true.",
    displaced,
  })

  error.with_attachment(error.conflict(code: "would_displace"), "body", body.into_bytes())
}

pub fn respond_to_error(request: Request, failure: error.Error) -> Response {
  [("body", body)] = failure.attachments() else return http.coded_errors(request, failure)
  http.json(failure.status, body.utf8() else panic("it's JSON"))
}
