// Checking a job takes some milliseconds, so a long crontab isn't checked afresh at every key.
import ./conversion { Conversion, Request, convert }
import ./join { Join, JoinRequest, join }

pub type Memo { known: Map<Request, Conversion>, joins: Map<JoinRequest, Join> }
  claim every request, conversion in @known { conversion.request == request }
  claim every request, found in @joins { found.request == request }

pub fn Memo.of(conversions: [Conversion], joins: [Join] = []) -> Memo {
  var known = Map<Request, Conversion>()
  for conversion in conversions { known[conversion.request] = conversion }
  var known_joins = Map<JoinRequest, Join>()
  for found in joins { known_joins[found.request] = found }
  Memo { known, joins: known_joins }
}

pub fn Memo.convert(self, request: Request) -> Conversion {
  // An answer for another schedule, clock or year is never given.
  claim result.request == request

  @known.get(request) else convert(request)
}

pub fn Memo.join(self, request: JoinRequest) -> Join {
  claim result.request == request

  @joins.get(request) else join(request)
}
