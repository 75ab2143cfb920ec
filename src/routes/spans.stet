// Spans in requests and replies, where either end may be left open.
import error
import time
import /src/days { GivenDate, Span, date_of, distant_future, distant_past, span_of }

pub fn given_span(start: GivenDate?, end: GivenDate?) -> Span {
  span_of(start?.day_number() else distant_past, end?.day_number() else distant_future)
    else fail error.bad_request("the last day is before the first", code: "backwards")
}

pub fn shown_start(span: Span) -> time.Date? {
  if span.start == distant_past { none } else { date_of(span.start) }
}

pub fn shown_end(span: Span) -> time.Date? {
  if span.end == distant_future { none } else { date_of(span.end) }
}
