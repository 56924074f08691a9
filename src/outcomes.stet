// Compares what different choices of substitutes would do to the team.
import ./awards { LostAward }
import ./organizer { Rules }
import ./routines { Routine }

// The part of an amendment that picking goes by.
pub data Outcome { routines: List<Routine>, lost_awards: List<LostAward> }

pub fn Outcome.new(rules: Rules, take routines: List<Routine>) -> Outcome {
  Outcome { lost_awards: awards.lost_awards(rules, routines), routines }
}

// Every routine that goes on in `other` still does, and no further award is lost.
pub spec fn Outcome.does_no_harm(self, other: Outcome) -> Bool {
  (every index, routine in other.routines {
    if routine.after is :qualifies(_) {
      index < @routines.size and @routines[index].after is :qualifies(_)
    }
  })
    and (every loss in @lost_awards {
      any anyway in other.lost_awards { anyway.award == loss.award and anyway.title == loss.title }
    })
}

pub fn Outcome.is_harmless(self, other: Outcome) -> Bool {
  claim result == @does_no_harm(other)

  for index, routine in other.routines {
    if routine.after is :qualifies(_) and @routines[index].after is :withdrawn(_) { return false }
  }

  lost_anyway = Set.of(other.lost_awards.map(loss => (loss.award, loss.title)))
  @lost_awards.all(loss => lost_anyway.has((loss.award, loss.title)))
}

// The lower rank is the better one. Its fields are compared in turn.
pub data Rank { is_withdrawn: Bool, is_out_of_category: Bool, lost_award_count: Int }

pub Rank is Ordered

// Ranks this as an outcome for the routine at `index`.
pub fn Outcome.rank(self, index: Int) -> Rank {
  routine = @routines[index]
  Rank {
    is_withdrawn: routine.after is :withdrawn(_),
    is_out_of_category: not routine.keeps_category(),
    lost_award_count: @lost_awards.size,
  }
}
