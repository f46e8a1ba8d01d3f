// Lemmas that show that neither the order of the rulings nor the lead changes which are refused.

part of settling

pub proof fn only_ruling_ignores_order(members: [Suggestion], one: [Ruling], other: [Ruling]) {
  require is_permutation(one, other)

  claim only_ruling_on(members, one) == only_ruling_on(members, other)

  permutation_filter(one, other, ruling => ruling.belongs_to(members))
}

pub proof fn refusals_ignore_order(passages: [Passage], one: [Ruling], other: [Ruling]) {
  require is_permutation(one, other)

  claim is_permutation(refusals_among(passages, one), refusals_among(passages, other))

  prove every it in other {
    refusal_among(passages, one, it) == refusal_among(passages, other, it)
  }

  permutation_filter_map(one, other, it => refusal_among(passages, one, it))
}

pub proof fn refusals_ignore_the_lead(led: [Passage], plain: [Passage], rulings: [Ruling]) {
  require led.size == plain.size
  require every i, it in led {
    it.suggestions == plain[i].suggestions
      and it.verdict_before_lead() == plain[i].verdict_before_lead()
  }

  claim refusals_among(led, rulings) == refusals_among(plain, rulings)

  prove every it in rulings {
    refusal_among(led, rulings, it) == refusal_among(plain, rulings, it)
  }
}

proof fn permutation_filter_map<T: Exact, U: Exact>(a: [T], b: [T], f: fn(T) -> U?) {
  require is_permutation(a, b)

  claim is_permutation(a.filter_map(f), b.filter_map(f))

  prove every x in a.filter_map(f) + b.filter_map(f) {
    a.filter_map(f).count_of(x) == b.filter_map(f).count_of(x)
  } by {
    // Each list has a result as often as it has an item that gives it.
    filter_map_counts(a, f, x)
    filter_map_counts(b, f, x)
  }
}

proof fn filter_map_counts<T: Exact, U: Exact>(xs: [T], f: fn(T) -> U?, x: U) {
  claim xs.filter_map(f).count_of(x) == xs.count(it => identical(f(it), some(x)))

  if xs.size > 0 { filter_map_counts(xs[..xs.size - 1], f, x) }
}
