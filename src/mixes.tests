import ./effects { Effect }
import ./fit { Estimate }
import ./fixtures { batch_of, lab, palette }

fn knowing(known: [(Text, Color)]) -> Effects {
  colorants = Map.of(known, ((name, value)) => {
    (name, Effect { knowledge: :known(Estimate { value, error: none }), lessons: 1 })
  })

  Effects { colorants, scatter: none }
}

fn shots_text(mix: Mix?) -> Text {
  mix.map(found => found.shots.map(shot => "{shot.grams} {shot.colorant}").join(" + ")) else "none"
}

// The batch has 100 kg of paint, and a tolerance of 1.
fn mix_for(miss: Color, learned: Effects = palette(), strength: F64 = 1.0) -> Text {
  shots_text(best(batch_of([], []).ticket, miss, learned, strength))
}

test "a mix has as many colorants as it needs, in order of name" {
  expect mix_for(lab(2.0, 0.0, 0.0)) == "200.000 black"
  expect mix_for(lab(-2.0, -3.0, 0.0)) == "300.000 red + 200.000 white"
  expect mix_for(lab(-2.0, 3.0, -4.0)) == "300.000 green + 200.000 white + 400.000 yellow"
}

test "another colorant is only worth adding to come within half the tolerance" {
  expect mix_for(lab(2.0, 0.5, 0.0)) == "200.000 black"
  expect mix_for(lab(2.0, 0.51, 0.0)) == "200.000 black + 51.000 green"

  // Green would help, but not enough.
  two = knowing([("black", lab(-1.0, 0.0, 0.0)), ("green", lab(0.0, -1.0, 0.0))])
  expect mix_for(lab(2.0, 0.6, 0.6), two) == "200.000 black"
}

test "fewer grams are preferred, and then earlier names" {
  (weak, strong) = (lab(-1.0, 0.0, 0.0), lab(-2.0, 0.0, 0.0))
  expect mix_for(lab(2.0, 0.0, 0.0), knowing([("c", strong), ("b", strong), ("a", weak)]))
    == "100.000 b"
}

test "a prediction has to be within the tolerance" {
  black = knowing([("black", lab(-1.0, 0.0, 0.0))])
  expect mix_for(lab(2.0, 0.6, 0.8), black) == "200.000 black"
  expect mix_for(lab(2.0, 0.6, 0.801), black) == "none"
  expect mix_for(lab(-2.0, 0.0, 0.0), black) == "none"
  expect mix_for(lab(2.0, 0.0, 0.0), knowing([])) == "none"
}

test "the amounts total at most 100 g for each kilogram" {
  expect mix_for(lab(-60.0, -40.0, 0.0)) == "4000.000 red + 6000.000 white"
  expect mix_for(lab(-60.0, -40.001, 0.0)) == "none"
  expect mix_for(lab(2.0, 0.0, 0.0), knowing([("faint", lab(-1.0e-30, 0.0, 0.0))])) == "none"
}

test "an amount that's halfway is rounded up, whichever way floating point leans" {
  black = knowing([("black", lab(-8.0, 0.0, 0.0))])
  expect mix_for(lab(each(51.3 - 50.0, 61.3 - 60.0, 1.3, 11.3 - 10.0), 0.0, 0.0), black)
    == "16.300 black"
  expect mix_for(lab(1.2999, 0.0, 0.0), black) == "16.200 black"
}

test "the color is predicted from the rounded amounts" {
  // Each 0.1 g moves the color by 4.
  fierce = knowing([("black", lab(-4000.0, 0.0, 0.0))])
  expect mix_for(lab(4.9, 0.0, 0.0), fierce) == "0.100 black"
  expect mix_for(lab(each(1.5, 5.1), 0.0, 0.0), fierce) == "none"
}

test "colorants on one line, or in one plane, have no single best amounts" {
  effects = [lab(0.1, 0.2, 0.3), lab(0.3, 0.6, 0.9), lab(0.7, -0.1, 0.2), lab(0.8, 0.1, 0.5)]
  search = Search {
    ticket: batch_of([], []).ticket,
    miss: lab(-2.0, -1.0, -2.0),
    tints: effects.map(effect => Tint { colorant: "", effect }),
  }

  expect search.best_doses([0, 1]) is none and search.best_doses([0, 2, 3]) is none
  expect search.best_doses([0, 2]) is not none
}

test "stronger paint takes less, and a colorant with an unknown effect is never used" {
  expect mix_for(lab(3.0, 0.0, 0.0), strength: 2.0) == "150.000 black"

  var learned = palette()
  learned.colorants["white"] = Effect {
    knowledge: each(:unseen, :entangled, :too_faint),
    lessons: 1,
  }

  expect mix_for(lab(-3.0, 0.0, 0.0), learned) == "none"
}
