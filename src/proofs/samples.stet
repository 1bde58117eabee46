// Why cutting sorted readings where the time changes puts each draw's readings together.
part of samples

proof fn chunks_are_whole_draws(sorted: [Reading]) {
  decreases sorted.size
  require every j in 0..sorted.size {
    every i in 0..j { sorted[i].drawn <= sorted[j].drawn }
  }

  spec draws = sorted.chunks_by(each => each.drawn)
  claim every own in draws {
    identical(own, sorted.filter(each => each.drawn == own[0].drawn))
  }

  claim every own in draws { own[0].drawn >= sorted[0].drawn }
  claim every reading in sorted { draws.any(own => own[0].drawn == reading.drawn) }

  if sorted.size > 0 {
    end = draws[0].size
    drawn = sorted[0].drawn
    prove every each in sorted[end..] { each.drawn > drawn }
    chunks_are_whole_draws(sorted[end..])
    filter_all(sorted[..end], each => each.drawn == drawn)
    filter_none(sorted[end..], each => each.drawn == drawn)
    filter_join(sorted[..end], sorted[end..], each => each.drawn == drawn)
    prove every own in sorted[end..].chunks_by(each => each.drawn) {
      identical(own, sorted.filter(each => each.drawn == own[0].drawn))
    } by {
      filter_none(sorted[..end], each => each.drawn == own[0].drawn)
    }
  }
}

proof fn chunks_make_samples(readings: [Reading], sorted: [Reading], samples: [Sample]) {
  spec draws = sorted.chunks_by(each => each.drawn)

  require is_permutation(sorted, readings), sorted.size <= 1 << 48, samples.size == draws.size
  require every j in 0..sorted.size {
    every i in 0..j { sorted[i].drawn <= sorted[j].drawn }
  }

  require every i, sample in samples {
    is_mean_of(sample, draws[i]) and sample.drawn == draws[i][0].drawn
  }

  claim are_made_of(samples, readings)

  chunks_are_whole_draws(sorted)
  prove every i, sample in samples { is_mean_of_its_own(sample, readings) } by {
    prove identical(draws[i], sorted.filter(each => each.drawn == sample.drawn))
  }
}
