import ./samples { born_aged, sample_rules }

fn standing(years: [Int]) -> Standing { sample_rules().classify(years.map(born_aged)) }

test "losing its oldest dancer changes a group's size and division" {
  expect standing([10, 11, 11, 12, 16])
    == :qualifies(Category { size: "Large", division: "Teen", age: 12 })
  expect standing([10, 11, 11, 12])
    == :qualifies(Category { size: "Small", division: "Junior", age: 11 })
}

test "a routine that fits nothing is given the reason" {
  expect standing([]) == :withdrawn(:no_dancers)
  expect standing([10, 10, 10]) == :withdrawn(:no_size_for(3))
  expect standing([8, 9]) == :withdrawn(:no_division_for(8))
  expect standing([20]) == :withdrawn(:no_division_for(20))
}

test "overlapping sizes are refused" {
  var rules = sample_rules()
  rules.validate()
  rules.sizes["Line"] = SizeCategory { ..rules.sizes["Large"], dancers: Span { min: 20 } }
  expect rules.validate() fails :sizes_overlap("Large", "Line")
}

test "divisions that share one age are refused" {
  var rules = sample_rules()
  rules.divisions["Mini"] = Division { ages: Span { max: 9 } }
  expect rules.validate() fails :divisions_overlap("Junior", "Mini")
}
