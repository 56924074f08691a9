import ./samples { joins, leaves, sample_team }

fn after(changes: [Change]) -> Text {
  casts_after(sample_team(), changes).map(cast => cast.join(" ")).join(" / ")
}

fn mistake_in(change: Change) -> Mistake? {
  _ = after([change]) catch e { return e.mistake }
  none
}

test "a dancer leaves every routine, or just the one that's named" {
  expect after([:leave(Leave { dancer: "Eve" })]) == "Ann Bea Cy Di / Di / Ann"
  expect after([:leave(Leave { dancer: "Eve", routine: "Echo" })]) == "Ann Bea Cy Di Eve / Di / Ann"
}

test "a substitute takes the dancer's position" {
  expect after([:swap(Swap { dancer: "Di", substitute: "Fay" })])
    == "Ann Bea Cy Fay Eve / Fay Eve / Ann"
}

test "a dancer joins one routine, at the end of its cast" {
  expect after([joins("Fay", "Echo")]) == "Ann Bea Cy Di Eve / Di Eve Fay / Ann"
  expect after([leaves("Ann"), joins("Fay", "Wren")]) == "Bea Cy Di Eve / Di Eve / Fay"
}

test "a join that makes no sense is refused" {
  expect mistake_in(joins("Zoe", "Lark")) == :unknown_dancer("Zoe")
  expect mistake_in(joins("Fay", "Lark")) == :unknown_routine("Lark")
  expect mistake_in(joins("Di", "Echo")) == :already_in_routine("Di", "Echo")
}

test "two dancers trade routines" {
  expect after([
    :swap(Swap { dancer: "Di", substitute: "Ann", routine: "Echo" }),
    :swap(Swap { dancer: "Ann", substitute: "Di", routine: "Wren" }),
  ]) == "Ann Bea Cy Di Eve / Ann Eve / Di"
}

test "each change sees the ones before it" {
  fay_steps_in = Change.swap(Swap { dancer: "Eve", substitute: "Fay" })
  expect after([fay_steps_in, :leave(Leave { dancer: "Fay" })]) == "Ann Bea Cy Di / Di / Ann"
  expect after([fay_steps_in, :leave(Leave { dancer: "Eve" })]) fails ChangeError {
    number: 2,
    mistake: :in_no_routine("Eve"),
  }
}

test "a change that makes no sense is refused" {
  expect mistake_in(:leave(Leave { dancer: "Zoe" })) == :unknown_dancer("Zoe")
  expect mistake_in(:leave(Leave { dancer: "Di", routine: "Lark" })) == :unknown_routine("Lark")
  expect mistake_in(:leave(Leave { dancer: "Di", routine: "Wren" }))
    == :not_in_routine("Di", "Wren")
  expect mistake_in(:swap(Swap { dancer: "Di", substitute: "Zoe" })) == :unknown_dancer("Zoe")
  expect mistake_in(:swap(Swap { dancer: "Di", substitute: "Cy" }))
    == :already_in_routine("Cy", "Storm")
  expect mistake_in(:swap(Swap { dancer: "Di", substitute: "Di" }))
    == :already_in_routine("Di", "Storm")
}
