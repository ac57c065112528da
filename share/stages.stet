// A bundle waits until a sewer claims it, and is being sewn until they finish it or put it back.
pub table Stage | title: Str {
  waiting       | "Waiting"
  sewing        | "Being sewn"
  finished      | "Finished"
}
