// A plan is what someone asks for, and an arrangement is the nest that comes of it.
import ./dragon { Dragon }
import ./grid { Pose }
import ./nest { Choice, Nest }
import ./recipe { Recipe, max_folds }
import ./search { Reach }

pub const max_companions = 15

pub type CompanionCount = Int where 0 <= it <= max_companions

// The first companion is 1, since the dragon that they join isn't one.
pub type CompanionNumber = Int where 1 <= it <= max_companions

// No nest is wider than all of its strips would be, end to end.
const max_shift = (max_companions + 2) * (1 << max_folds)

pub type Entry = Pose
  where -max_shift <= it.shift.x <= max_shift and -max_shift <= it.shift.y <= max_shift

pub const max_ruled_out = 10

// The places that the search is to leave out, in the order that they were ruled out.
pub type RuledOut = List<Entry> where it.size <= max_ruled_out and Set.of(it).size == it.size

// `entries` has the poses that were found by hand, by the number of the companion that they're for.
pub data Plan {
  recipe: Recipe,
  companions: CompanionCount,
  reach: Reach = :nearby,
  entries: Map<CompanionNumber, Entry> = Map(),
  ruled_out: RuledOut = [],
}

spec fn Plan.entry(self, companion: Int) -> Entry? {
  @entries.get(try CompanionNumber.of(companion))
}

spec fn Plan.allows(self, companion: Int, pose: Pose) -> Bool {
  @entry(companion) == pose or every place in @ruled_out { place != pose }
}

// The poses that compete to be a nest's next companion: the hand's entry, and then the search's.
spec fn Plan.contenders(self, nest: Nest) -> [Pose] {
  found = search.candidates(nest, @reach, @ruled_out)
  if @entry(nest.poses.size) is some(entry) { [entry] + found } else { found }
}

// What became of the copy that was fitted by hand for a place, if there is one.
pub type Fate = no_entry | won | shares_an_edge | touches_fewer(corners: Int)

// Whether `fate` is the truth about `entry`, given that `winner` went on to join `nest`.
spec fn is_true(fate: Fate, entry: Entry?, nest: Nest, winner: Choice) -> Bool {
  pose = entry else return fate == :no_entry
  match fate {
    :no_entry => false
    :won => pose == winner.pose
    :shares_an_edge => pose != winner.pose and not nest.accepts(pose)
    :touches_fewer(corners) =>
      nest.accepts(pose) and corners == nest.corners_touched(pose) and corners < winner.corners
  }
}

pub type Arrangement {
  pub readonly plan: Plan,
  pub readonly nest: Nest,
  pub readonly choices: List<Choice>,
  pub readonly fates: List<Fate>,
  // The nest that each companion joined. Only proofs have this, so it costs the page nothing.
  nests_before: ProofOnly<List<Nest>>,
}
  // Each choice describes the companion that's really there.
  claim @nest.poses.size == @choices.size + 1
  claim every i, choice in @choices { choice.pose == @nest.poses[i + 1] }
  // The dragon is the plan's, and there are just as many companions as it asks for.
  claim @nest.dragon == Dragon(@plan.recipe) and @choices.size == @plan.companions
  // No companion lies apart from the dragons before it.
  claim every choice in @choices { choice.corners > 0 }
  // The search never puts a companion in a place that's ruled out. Only a hand can.
  claim every i, choice in @choices { @plan.allows(i + 1, choice.pose) }
  // Each companion won against all its contenders, in the nest of the dragons before it.
  claim @nests_before.size == @choices.size
  claim every i, before in @nests_before {
    before.dragon == @nest.dragon and before.poses == @nest.poses[..i + 1]
  }
  claim every i, before in @nests_before { before.is_winner(@choices[i], @plan.contenders(before)) }
  // Each place's copy fitted by hand either won it, or has the true reason why it didn't.
  claim @fates.size == @choices.size
  claim every i, before in @nests_before {
    is_true(@fates[i], @plan.entry(i + 1), before, @choices[i])
  }

pub fn Arrangement.is_by_hand(self, companion: Int) -> Bool {
  @fates.get(companion - 1) == Fate.won
}

pub fn Plan.arrange(self) -> Arrangement {
  claim result.nest.dragon.recipe == @recipe
  claim identical(result.plan, self)

  var nest = Nest(Dragon(@recipe))
  var choices = List<Choice>(), fates = List<Fate>()
  spec var nests_before: List<Nest> = []
  for number in 1..=@companions {
    invariant choices.size == number - 1
    invariant every i, choice in choices { @allows(i + 1, choice.pose) }

    // An entry is only one more pose to try. It goes first, and so it wins a tie.
    var tried = search.candidates(nest, @reach, @ruled_out)
    var if_it_loses = Fate.no_entry
    if @entries.get(number) is some(entry) {
      tried.insert(0, entry)
      if_it_loses = if nest.accepts(entry) {
        :touches_fewer(nest.corners_touched(entry))
      } else {
        :shares_an_edge
      }
    }

    spec before = nest
    choice = nest.add_companion(tried) else panic("a search always finds room")
    prove @allows(number, choice.pose)
    choices.push(choice)
    fates.push(if @entries.get(number) == choice.pose { :won } else { if_it_loses })
    spec nests_before += [before]
  }

  Arrangement { plan: self, nest, choices, fates, nests_before: proof_only(nests_before) }
}
