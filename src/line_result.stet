// What came of sending climbers up a route again, while they keep to its line.

// `finished` has one climber's hardest strain, or the lowest grade of them all. Nobody was sent up
// again for a report that's older than foreruns, or after a climb that itself kept to the line.
pub type LineResult<T> = finished(T) | not_finished | not_sent_up

// A LineResult in the form that it's saved and sent in. In JSON `not_finished` is null, and
// `not_sent_up` leaves the field out. Only this module should take one apart.
pub type Packed<T> = T??

pub fn LineResult.packed<T: Plain + Equal>(self) -> Packed<T> {
  claim unpack(result) == self

  match self {
    :finished(value) => some(some(value))
    :not_finished => some(none)
    :not_sent_up => none
  }
}

// The claims on reports use this too, so its own say what each saved form means.
pub fn unpack<T: Plain + Equal>(packed: Packed<T>) -> LineResult<T> {
  claim (result is :not_sent_up) == (packed is none)
  claim if result is :finished(value) { packed == some(some(value)) }
  claim if result is :not_finished { packed == some(none) }

  match packed {
    some(some(value)) => :finished(value)
    some(none) => :not_finished
    none => :not_sent_up
  }
}
