// The wording of the refusals that several requests share.
import error
import ./route { Refusal }

pub fn refused(refusal: Refusal) -> error.Error {
  match refusal {
    :not_on_route => error.not_found()
    :route_full => error.conflict("that crew's day is full", code: "route_full")
    :outside_day =>
      error.bad_request("the job and its window have to be within one day", code: "outside_day")
    :already_started => error.conflict("that job has been started", code: "already_started")
    :day_not_begun => error.conflict("that job is on a later day", code: "day_not_begun")
    :earlier_job_unfinished =>
      error.conflict("finish the earlier jobs first", code: "earlier_job_unfinished")
    :not_started => error.conflict("that job hasn't been started", code: "not_started")
    :bad_finish_time => error.bad_request(
      "a finish has to be between the job's start and now",
      code: "bad_finish_time",
    )
  }
}

pub fn unknown_travel(from: Str, to: Str) -> error.Error {
  error.with_sentence(
    error.conflict(code: "unknown_travel"),
    "set the travel time between these addresses first",
    [("from", from), ("to", to)],
  )
}

pub fn unknown_crew() -> error.Error {
  error.bad_request("there's no such crew", code: "unknown_crew")
}
