// A plan is what someone asks for, and an arrangement is the nest that comes of it.
import ./dragon { Dragon }
import ./grid { Pose }
import ./nest { Choice, Nest }
import ./recipe { Recipe, max_folds }
import ./search { Reach }

pub const max_companions = 15

pub type CompanionCount = Int where 0 <= it <= max_companions

// The first companion is 1, since the dragon that they join isn't one.
pub type CompanionNumber = Int where 1 <= it <= max_companions

// No nest is wider than all of its strips would be, end to end.
const max_shift = (max_companions + 2) * (1 << max_folds)

// A turn and shift that a plan can hold, for a copy that was kept or one that was turned down.
pub type Place = Pose
  where -max_shift <= it.shift.x <= max_shift and -max_shift <= it.shift.y <= max_shift

pub const max_ruled_out = 10

// The places that the search is to leave out, in the order that they were ruled out.
pub type RuledOut = List<Place> where it.size <= max_ruled_out and Set.of(it).size == it.size

// `kept` has the places of the copies that were fitted by hand, by their companion's number.
pub data Plan {
  recipe: Recipe,
  companions: CompanionCount,
  reach: Reach = :nearby,
  kept: Map<CompanionNumber, Place> = Map(),
  ruled_out: RuledOut = [],
}

spec fn Plan.kept_copy(self, companion: Int) -> Place? {
  @kept.get(try CompanionNumber.of(companion))
}

spec fn Plan.allows(self, companion: Int, pose: Pose) -> Bool {
  @kept_copy(companion) == pose or every place in @ruled_out { place != pose }
}

// The poses that compete to be a nest's next companion: the kept copy, and then the search's.
spec fn Plan.contenders(self, nest: Nest) -> [Pose] {
  found = search.candidates(nest, @reach, @ruled_out)
  if @kept_copy(nest.poses.size) is some(place) { [place] + found } else { found }
}

// What became of a companion's kept copy, if it has one.
pub type Fate = none_kept | won | shares_an_edge | touches_fewer(corners: Int)

// Whether `fate` is the truth about `kept`, given that `winner` went on to join `nest`.
spec fn is_true(fate: Fate, kept: Place?, nest: Nest, winner: Choice) -> Bool {
  pose = kept else return fate == :none_kept
  match fate {
    :none_kept => false
    :won => pose == winner.pose
    :shares_an_edge => pose != winner.pose and not nest.accepts(pose)
    :touches_fewer(corners) =>
      nest.accepts(pose) and corners == nest.corners_touched(pose) and corners < winner.corners
  }
}

pub type Arrangement {
  pub readonly plan: Plan,
  pub readonly nest: Nest,
  pub readonly choices: List<Choice>,
  pub readonly fates: List<Fate>,
  // The nest that each companion joined. Only proofs have this, so it costs the page nothing.
  nests_before: ProofOnly<List<Nest>>,
}
  // Each choice describes the companion that's really there.
  claim @nest.poses.size == @choices.size + 1
  claim every i, choice in @choices { choice.pose == @nest.poses[i + 1] }
  // The dragon is the plan's, and there are just as many companions as it asks for.
  claim @nest.dragon == Dragon(@plan.recipe) and @choices.size == @plan.companions
  // No companion lies apart from the dragons before it.
  claim every choice in @choices { choice.corners > 0 }
  // The search never puts a companion in a place that's ruled out. Only a hand can.
  claim every i, choice in @choices { @plan.allows(i + 1, choice.pose) }
  // Each companion won against all its contenders, in the nest of the dragons before it.
  claim @nests_before.size == @choices.size
  claim every i, before in @nests_before {
    before.dragon == @nest.dragon and before.poses == @nest.poses[..i + 1]
  }
  claim every i, before in @nests_before { before.is_winner(@choices[i], @plan.contenders(before)) }
  // Each companion's kept copy either won, or has the true reason why it didn't.
  claim @fates.size == @choices.size
  claim every i, before in @nests_before {
    is_true(@fates[i], @plan.kept_copy(i + 1), before, @choices[i])
  }

pub fn Arrangement.is_by_hand(self, companion: Int) -> Bool {
  @fates.get(companion - 1) == Fate.won
}

pub fn Plan.arrange(self) -> Arrangement {
  claim result.nest.dragon.recipe == @recipe
  claim identical(result.plan, self)

  var nest = Nest(Dragon(@recipe))
  var choices = List<Choice>(), fates = List<Fate>()
  spec var nests_before: List<Nest> = []
  for number in 1..=@companions {
    invariant choices.size == number - 1
    invariant every i, choice in choices { @allows(i + 1, choice.pose) }

    // A kept copy is only one more pose to try. It goes first, and so it wins a tie.
    var tried = search.candidates(nest, @reach, @ruled_out)
    var if_it_loses = Fate.none_kept
    if @kept.get(number) is some(place) {
      tried.insert(0, place)
      if_it_loses = if nest.accepts(place) {
        :touches_fewer(nest.corners_touched(place))
      } else {
        :shares_an_edge
      }
    }

    spec before = nest
    choice = nest.add_companion(tried) else panic("a search always finds room")
    prove @allows(number, choice.pose)
    choices.push(choice)
    fates.push(if @kept.get(number) == choice.pose { :won } else { if_it_loses })
    spec nests_before += [before]
  }

  Arrangement { plan: self, nest, choices, fates, nests_before: proof_only(nests_before) }
}
