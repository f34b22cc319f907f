// Checking a job takes some milliseconds, so a long crontab isn't checked afresh at every key.
import ./conversion { Conversion, Request, convert }

pub type Memo { known: Map<Request, Conversion> }
  claim every request, conversion in @known { conversion.request == request }

pub fn Memo.of(conversions: [Conversion]) -> Memo {
  var known = Map<Request, Conversion>()
  for conversion in conversions { known[conversion.request] = conversion }
  Memo { known }
}

pub fn Memo.convert(self, request: Request) -> Conversion {
  // An answer for another schedule, clock or year is never given.
  claim result.request == request

  @known.get(request) else convert(request)
}
