import ./roster { Change }
import ./samples { amend_early, leaves, sample_rules, sample_team, swaps }

fn losses(award: Award, changes: List<Change>) -> List<(Text, Shortfall)> {
  var rules = sample_rules()
  rules.awards["Cup"] = award
  amend_early(rules, sample_team(), changes).lost_awards.map(lost => (lost.title, lost.shortfall))
}

test "a routine loses an award by its size, division or number of dancers" {
  expect losses(Award { sizes: ["Large"] }, [leaves("Eve")]) == [("Storm", :wrong_size("Small"))]
  expect losses(Award { divisions: ["Teen"] }, [leaves("Eve")])
    == [("Storm", :wrong_division("Junior"))]
  expect losses(Award { min_dancers: 5 }, [leaves("Eve")]) == [("Storm", :too_few_dancers(5))]
  expect losses(Award { min_dancers: 4 }, [leaves("Eve")]) == []
}

test "one withdrawal can cost untouched routines an award" {
  expect losses(Award { min_routines: 3 }, [leaves("Ann", "Wren")])
    == [("Storm", :too_few_routines(3)), ("Echo", :too_few_routines(3)), ("Wren", :withdrawn)]
}

test "an award that was out of reach isn't lost" {
  expect losses(Award { min_routines: 4 }, [leaves("Ann", "Wren")]) == []
}

test "a routine that moves in makes up for one that moves out" {
  teen_cup = Award { divisions: ["Teen"], min_routines: 2 }
  expect losses(teen_cup, [leaves("Eve"), swaps("Ann", "Fay", "Wren")])
    == [("Storm", :wrong_division("Junior"))]
}

test "an award with a misspelled size or division is refused" {
  expect losses(Award { sizes: ["Lrage"] }, []) fails :unknown_size("Cup", "Lrage")
  expect losses(Award { divisions: ["Tene"] }, []) fails :unknown_division("Cup", "Tene")
}

test "an award with an empty list is refused, even if nothing changes" {
  expect losses(Award { sizes: [] }, []) fails :empty_sizes("Cup")
  expect losses(Award { sizes: ["Large"], divisions: [] }, []) fails :empty_divisions("Cup")
}

test "any other award that nothing can win is accepted" {
  expect losses(Award { sizes: ["Solo"], min_dancers: 2 }, [leaves("Ann")]) == []
}
