import ./sketches { drawing_of, drawings, export }

test "drawings start in order, up to the limit, and duplicates share a run" {
  var plan = Schedule.new(2)
  _ = plan.want(export("AABC"))
  expect plan.start_next()?.name == "1.png" and plan.start_next()?.name == "3.png"
  expect plan.start_next() is none
  expect plan.end(drawing_of("A")) == :finished
  expect plan.start_next()?.name == "4.png"
}

test "a redraw abandons a run, and a rename doesn't" {
  var plan = Schedule.new(2)
  _ = plan.want(export("AB"))
  while plan.start_next() is not none {}
  expect plan.want(export("NAb")) == drawings("B")
  expect plan.start_next() is none
  expect plan.end(drawing_of("B")) == :abandoned
  expect plan.start_next()?.name == "1.png"
}

test "a drawing that comes back waits for its abandoned run to end, and starts again" {
  var plan = Schedule.new(2)
  _ = plan.want(export("A"))
  _ = plan.start_next()
  expect plan.want([]) == drawings("A")
  expect plan.want(export("A")).is_empty() and plan.start_next() is none
  expect plan.end(drawing_of("A")) == :abandoned
  expect plan.start_next()?.name == "1.png"
}
