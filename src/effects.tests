import ./batches { Ticket }
import ./fixtures { add, batch_of, draw, lab }

fn shown(effects: Effects, colorant: Str) -> Text {
  match effects.colorants[colorant].knowledge {
    :known(estimate) => {
      [estimate.value.l, estimate.value.a, estimate.value.b].map(x => x.to_fixed(2)).join(" ")
    }
    :unseen => "unseen"
    :entangled => "entangled"
    :too_faint => "too faint"
  }
}

test "an effect is for one gram in a kilogram, whatever the batch weighs" {
  small = batch_of([add(20, "red", 50)], [draw(10), draw(30, lab(49.0, 3.0, 0.5))])
  large = batch_of([add(20, "red", 200)], small.samples)
  effects = learn([small, Batch { ..large, ticket: Ticket { ..large.ticket, paint: 400 } }])
  expect shown(effects, "red") == "-2.00 6.00 1.00"
  expect effects.colorants["red"].lessons == 2
}

test "a premature sample teaches nothing, but the additions on both sides of it count" (wild: i16) {
  samples = [draw(10), draw(29, lab(F64(wild), 0.0, 0.0)), draw(45, lab(49.0, 3.0, 0.5))]
  effects = learn([batch_of([add(20, "red", 30), add(35, "red", 20)], samples)])
  expect shown(effects, "red") == "-2.00 6.00 1.00"
}

test "a colorant needs a trusted sample both before and after it" {
  additions = [add(1, "blue", 10), add(12, "black", 10), add(40, "red", 10), add(50, "white", 10)]
  effects = learn([batch_of(additions, [draw(5), draw(30, lab(1.0, 2.0, 3.0)), draw(45)])])
  expect effects.colorants.keys() == ["black", "blue", "red", "white"]
  expect effects.colorants.all((name, _) => shown(effects, name) == "unseen")
}

test "colorants that were added together are told apart by another batch" {
  pair = [add(20, "red", 100), add(21, "blue", 100)]
  together = batch_of(pair, [draw(10), draw(40, lab(47.0, 5.0, -4.0))])
  expect shown(learn([together]), "blue") == "entangled"
  expect learn([together]).of("red") is none

  alone = batch_of([add(20, "red", 100)], [draw(10), draw(40, lab(48.0, 6.0, 1.0))])
  expect shown(learn([together, alone]), "blue") == "-1.00 -1.00 -5.00"
}

test "a large dose of a fixed recipe doesn't hide what small corrections taught" {
  shots = [add(20, "black", 3000), add(21, "red", 3000), add(50, "black", 200), add(80, "red", 200)]
  samples = [
    draw(10, lab(82.0, -32.0, 0.0)),
    draw(40, lab(52.0, -2.0, 0.0)),
    draw(70, lab(50.0, -2.0, 0.0)),
    draw(100),
  ]

  // The first sample is of the untinted base. With it, the recipe is a lesson too.
  effects = learn([batch_of(shots, samples[each(1, 0)..])])
  expect effects.of("black").map(effect => effect.l.to_fixed(3)) == "-1.000"
  expect effects.of("red").map(effect => effect.a.to_fixed(3)) == "1.000"
}

test "a pair whose ratio is fixed but for rounding doesn't hide a third colorant" {
  shots = [
    add(20, "red", 100),
    Addition { ..add(21, "yellow", 0), grams: 33.333 },
    add(22, "black", 100),
    add(50, "red", 50),
    Addition { ..add(51, "yellow", 0), grams: 16.667 },
    add(52, "black", 400),
    add(80, "black", 300),
  ]

  samples = [
    draw(10, lab(58.0, -1.5, -0.5)),
    draw(40, lab(57.0, -0.5, -0.17)),
    draw(70, lab(53.0, 0.0, 0.0)),
    draw(100),
  ]

  effects = learn([batch_of(shots, samples)])
  expect effects.of("black").map(effect => effect.l.to_fixed(3)) == "-1.000"
  expect shown(effects, "red") == "entangled" and shown(effects, "yellow") == "entangled"
}

test "an effect that's lost in the scatter isn't used" {
  additions = [add(20, "red", 1), add(40, "red", 1)]
  samples = [draw(10), draw(30, lab(50.3, 0.0, 0.0)), draw(50, lab(50.1, 0.0, 0.0))]
  expect shown(learn([batch_of(additions, samples)]), "red") == "too faint"
  expect shown(learn([batch_of(additions[..1], [draw(10), draw(30)])]), "red") == "too faint"
}

test "an effect is used while its standard error is less than half its size" {
  (middle, is_used) = each((51.49, true), (51.51, false))
  samples = [draw(10), draw(30, lab(middle, 0.0, 0.0)), draw(50, lab(52.0, 0.0, 0.0))]
  effects = learn([batch_of([add(20, "white", 100), add(40, "white", 100)], samples)])
  expect (effects.of("white") is not none) == is_used
}
