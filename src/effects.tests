import ./batches { Ticket }
import ./fixtures { add, batch_of, draw, lab }

fn shown(effects: Effects, colorant: Str) -> Text {
  match effects.colorants[colorant].knowledge {
    :known(estimate) => {
      [estimate.value.l, estimate.value.a, estimate.value.b].map(x => x.to_fixed(2)).join(" ")
    }
    :unseen => "unseen"
    :entangled => "entangled"
    :too_faint => "too faint"
  }
}

test "an effect is for one gram in a kilogram, whatever the batch weighs" {
  small = batch_of([add(20, "red", 50)], [draw(10), draw(30, lab(49.0, 3.0, 0.5))])
  large = batch_of([add(20, "red", 200)], small.samples)
  effects = learn([small, Batch { ..large, ticket: Ticket { ..large.ticket, paint: 400 } }])
  expect shown(effects, "red") == "-2.00 6.00 1.00"
  expect effects.colorants["red"].lessons == 2
}

test "a premature sample teaches nothing, but the additions on both sides of it count" (wild: i16) {
  samples = [draw(10), draw(29, lab(F64(wild), 0.0, 0.0)), draw(45, lab(49.0, 3.0, 0.5))]
  effects = learn([batch_of([add(20, "red", 30), add(35, "red", 20)], samples)])
  expect shown(effects, "red") == "-2.00 6.00 1.00"
}

test "a colorant needs a trusted sample both before and after it" {
  additions = [add(1, "blue", 10), add(12, "black", 10), add(40, "red", 10), add(50, "white", 10)]
  effects = learn([batch_of(additions, [draw(5), draw(30, lab(1.0, 2.0, 3.0)), draw(45)])])
  expect effects.colorants.keys() == ["black", "blue", "red", "white"]
  expect effects.colorants.all((name, _) => shown(effects, name) == "unseen")
}

test "colorants that were added together are told apart by another batch" {
  pair = [add(20, "red", 100), add(21, "blue", 100)]
  together = batch_of(pair, [draw(10), draw(40, lab(47.0, 5.0, -4.0))])
  expect shown(learn([together]), "blue") == "entangled"
  expect learn([together]).of("red") is none

  alone = batch_of([add(20, "red", 100)], [draw(10), draw(40, lab(48.0, 6.0, 1.0))])
  expect shown(learn([together, alone]), "blue") == "-1.00 -1.00 -5.00"
}

test "an effect that's lost in the scatter isn't used" {
  additions = [add(20, "red", 1), add(40, "red", 1)]
  samples = [draw(10), draw(30, lab(50.3, 0.0, 0.0)), draw(50, lab(50.1, 0.0, 0.0))]
  expect shown(learn([batch_of(additions, samples)]), "red") == "too faint"
  expect shown(learn([batch_of(additions[..1], [draw(10), draw(30)])]), "red") == "too faint"
}
