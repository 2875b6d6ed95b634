# Cleaning Crew Day Rescheduler

An HTTP service that keeps each cleaning crew's day up to date as its jobs overrun. SPEC.md
describes it.
