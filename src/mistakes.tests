// Makes a known mistake with each colorant in the simulated plant, mends it in each of several
// ways, and checks the marks against what the technician really did. The readings are noisy, and
// the effects are learned from the same logs.
import ./plant { Plant, base, tinted, true_effects }
import ./review { Review }

// These are in the order of the plant's `names`.
type Colorant = black | white | red | yellow | blue | green | lime | violet

// Why a shot was given. A `companion` cancels a side effect of an antidote, and does nothing
// against the excess itself.
type Purpose = recipe | excess | antidote | companion

// `dose` is in milligrams for each kilogram.
data Shot { colorant: Colorant, dose: Int, purpose: Purpose }

// A plan is interleaved if the batch is off in a second way while it has the excess.
table Plan       | is_interleaved: Bool {
  careful        | false  // There's no overshoot.
  never_mended   | false
  next_round     | false
  first_round    | false  // The whole recipe and the excess go in at once.
  wrong_colorant | false  // The recipe has none of the colorant.
  in_halves      | false  // Mending takes two rounds.
  twice          | false  // The mistake is repeated before it's mended.
  too_far        | false  // The mending overshoots too.
  badly_stirred  | false  // The overshoot's sample is premature, and reads nonsense.
  after_recipe   | true   // The recipe is finished, and then the overshoot mended.
  before_recipe  | true
  with_recipe    | true
  both_colorants | true  // Two overshoot at once, and are mended in turn.
}

// The dose that changes the color by this ΔE.
fn shot_of(colorant: Colorant, distance: F64, purpose: Purpose) -> Shot {
  strength = true_effects[Int(colorant)].sum(x => x * x).sqrt()
  Shot { colorant, dose: (1000.0 * distance / strength).to_int() else panic("it's small"), purpose }
}

// What cancels a shot, worked out from the true effects.
fn remedy(shot: Shot) -> List<Shot> {
  per_thousand: List<(Colorant, Int, Purpose)> = match shot.colorant {
    :black => [(:white, 10_000, :antidote)]
    :white => [(:black, 100, :antidote)]
    :red => [(:green, 1000, :antidote), (:white, 5000, :antidote)]
    :green => [(:red, 1000, :antidote), (:white, 5000, :antidote)]
    :yellow => [(:blue, 1159, :antidote), (:red, 288, :companion), (:white, 4118, :companion)]
    :blue => [(:red, 248, :antidote), (:white, 3552, :antidote), (:yellow, 863, :antidote)]
    :lime => [(:violet, 2000, :antidote)]
    :violet => [(:lime, 500, :antidote)]
  }

  per_thousand.map(((colorant, parts, purpose)) => Shot {
    colorant,
    dose: shot.dose * parts / 1000,
    purpose,
  })
}

fn Plant.rounds_of(
  edit self,
  plan: Plan,
  culprit: Colorant,
  partner: Colorant,
) -> List<List<Shot>> {
  own = shot_of(culprit, 3.0 + 3.0 * @rng.float(), :recipe)
  other = shot_of(partner, 2.0 + 2.0 * @rng.float(), :recipe)
  excess = shot_of(culprit, 4.0 + 3.0 * @rng.float(), :excess)
  other_excess = Shot { ..other, purpose: :excess }
  cure = remedy(excess)
  match plan {
    :careful => [[own, other], [own], [other]]
    :never_mended => [[own, other], [own, excess]]
    :next_round | :badly_stirred => [[own, other], [own, excess], cure]
    :first_round => [[own, other, excess], cure]
    :wrong_colorant => [[other], [other, excess], cure]
    :in_halves => [[own, other], [own, excess, excess], cure, cure]
    :twice => [[own, other], [own, excess], [excess], cure + cure]
    :too_far => [
      [own, other, excess],
      cure + cure.map(shot => Shot { ..shot, purpose: :excess }),
      [Shot { ..excess, purpose: :antidote }],
    ]
    :after_recipe => [[own, other], [own, excess], [other], cure]
    :before_recipe => [[own, other], [own, excess], cure, [other]]
    :with_recipe => [[own, other], [own, excess], cure + [other]]
    :both_colorants => [[own, other], [own, excess, other_excess], cure, remedy(other_excess)]
  }
}

// Each round takes an hour.
fn Plant.follow(edit self, batch: Int, plan: Plan, rounds: [List<Shot>]) {
  kg = @rng.between(100, 900)
  var target = base, color = base
  for shot in rounds.flat_map(shots => shots) {
    if shot.purpose is :recipe { target = tinted(target, Int(shot.colorant), shot.dose, 1) }
  }

  @load(batch, kg, 15, target)
  @switch(batch, 0, "start")
  for hour, shots in rounds {
    is_premature = plan is :badly_stirred and shots.any(shot => shot.purpose is :excess)
    for shot in shots {
      @dispense(
        batch,
        hour * 60 + if is_premature { 50 } else { 30 },
        Int(shot.colorant),
        shot.dose * kg,
      )
      color = tinted(color, Int(shot.colorant), shot.dose, 1)
    }

    var reading = copy color
    for edit value in reading {
      value += (@rng.float() - 0.5) * if is_premature { 20.0 } else { 0.2 }
    }

    @sample(batch, hour * 60 + 60, reading)
  }
}

// What's said of one round. An undo comes with the round whose overshoot it worked against.
data Marks { overshot: List<Text>, undoing: List<(Text, Int?)>, lost: Duration }

fn names_for(purpose: Purpose, shots: [Shot]) -> List<Text> {
  Colorant.all
    .filter(each => shots.any(shot => shot.colorant == each and shot.purpose == purpose))
    .map(each => "{each.name}")
    .sorted()
}

fn true_marks(plan: Plan, rounds: [List<Shot>]) -> List<Marks> {
  // The 5 minutes of stirring that a premature sample lacked would have been needed anyway.
  wasted = if plan is :badly_stirred { 55m } else { 1h }
  List.filled_by(rounds.size, i => {
    latest = rounds[..i].find_last_where(shots => shots.any(shot => shot.purpose is :excess))
    Marks {
      overshot: names_for(:excess, rounds[i]),
      undoing: names_for(:antidote, rounds[i]).map(name => (name, latest)),
      lost: if rounds[i].any(shot => shot.purpose is :recipe) { 0s } else { wasted },
    }
  })
}

fn marks_in(review: Review) -> List<Marks> {
  List.filled_by(review.rounds.size, i => {
    verdict = review.verdicts[i]
    undos = verdict.repair?.undos else []
    Marks {
      overshot: verdict.overshoots.map(each => each.push.colorant).sorted(),
      undoing: undos
        .sorted_by(undo => undo.push.colorant[..])
        .map(undo => (undo.push.colorant, some(undo.overshoot_round))),
      lost: review.losses[i]?.time else 0s,
    }
  })
}

data Case { plan: Plan, culprit: Colorant, partner: Colorant }

// What was done in a batch, and what the program made of it.
data Trial { case: Case, rounds: List<List<Shot>>, review: Review }

fn run(seed: u64, cases: [Case]) -> List<Trial> {
  var plant = Plant(seed, seed), done = List<List<List<Shot>>>()
  for batch, case in cases {
    done.push(plant.rounds_of(case.plan, case.culprit, case.partner))
    plant.follow(batch, case.plan, done[batch])
  }

  reviews = plant.read().0
  List.filled_by(cases.size, i => Trial { case: cases[i], rounds: done[i], review: reviews[i] })
}

// Each partner acts nearly at right angles to its culprit, and to the culprit's remedy.
const unrelated: [(Colorant, Colorant); 6] = [
  (:black, :yellow),
  (:white, :violet),
  (:red, :lime),
  (:green, :violet),
  (:lime, :black),
  (:violet, :white),
]

// In these, only one account fits the logs.
fn clear_cases() -> List<Case> {
  var cases = List<Case>()
  for plan in Plan.all {
    for (culprit, partner) in unrelated { cases.push(Case { plan, culprit, partner }) }
    if not plan.is_interleaved { cases += darkening_cases(plan) }
  }

  cases
}

// Each of these culprits darkens the paint, as its partner does.
fn darkening_cases(plan: Plan) -> List<Case> {
  [Colorant.red, :yellow, :blue, :green].map(culprit => Case { plan, culprit, partner: :black })
}

fn true_fraction(colorant: Str, shots: [Shot]) -> F64 {
  own = shots.filter(shot => shot.colorant.name == colorant)
  excess = own.filter(shot => shot.purpose is :excess)
  F64(excess.sum(shot => shot.dose)) / F64(own.sum(shot => shot.dose))
}

test "each round's overshoots, undos and lost time are what really happened" (seed: u64) {
  for trial in run(seed, clear_cases()) {
    case = trial.case
    expect (case, marks_in(trial.review)) == (case, true_marks(case.plan, trial.rounds))

    // The amount that's said to be too much is right to within half the tolerance.
    for i, verdict in trial.review.verdicts {
      for over in verdict.overshoots {
        error = (over.fraction - true_fraction(over.push.colorant, trial.rounds[i])).abs()
        expect error * over.push.change.length() < 0.5
      }
    }
  }
}

// Part of such an excess does the partner's work, so the logs can't say what later rounds were for.
test "an overshoot is found even if the batch is off in a related colorant too" (seed: u64) {
  cases = Plan.all.flat_map(plan => darkening_cases(plan))
  for trial in run(seed, cases) {
    expect (trial.case, marks_in(trial.review)[..2])
      == (trial.case, true_marks(trial.case.plan, trial.rounds)[..2])
  }
}
