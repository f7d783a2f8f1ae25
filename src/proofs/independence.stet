// Why the expected cost can work out a pack's odds one class at a time.
part of stock

// Once a pack's mix is known, each class can be drawn on its own, and the chances multiplied.
pub proof fn Stock.classes_are_independent(self, mix: [Int], missing: [Int], left: [Int]) {
  require @can_fill(mix), missing.size == @sizes.size, left.size == @sizes.size
  claim @ways(mix, 0) == product(@sizes.size, class => @ways(just_class(mix, class), 0))
  claim @sum_over_draws(mix, 0, missing, state => if state == left { 1 } else { 0 }) == product(
    @sizes.size,
    class => @ways_to_leave(
      just_class(mix, class),
      0,
      only_in_class(missing, class),
      left.get(class) else 0,
    ),
  )

  @ways_by_class(mix, 0)
  prove every class in 0..@sizes.size {
    @ways(just_class(mix, class), 0) == @rest_in_class(mix, 0, class)
  } by {
    @ways_of_one_class(just_class(mix, class), 0, class)
  }

  counting.same_products(
    @sizes.size,
    class => @ways(just_class(mix, class), 0),
    class => @rest_in_class(mix, 0, class),
  )

  @draws_by_class(mix, 0, missing, left)
  prove every class in 0..@sizes.size {
    @ways_to_leave(just_class(mix, class), 0, only_in_class(missing, class), left[class])
      == @rest_to_leave(mix, 0, class, missing, left)
  } by {
    @draws_of_one_class(
      just_class(mix, class),
      0,
      class,
      only_in_class(missing, class),
      left[class],
    )
  }

  counting.same_products(
    @sizes.size,
    class => @ways_to_leave(
      just_class(mix, class),
      0,
      only_in_class(missing, class),
      left.get(class) else 0,
    ),
    class => @rest_to_leave(mix, 0, class, missing, left),
  )
}

pub spec fn just_class(mix: [Int], class: Int) -> [Int] {
  claim result.size == mix.count_of(class) and every each in result { each == class }

  mix.filter(each => each == class)
}

// The state that lacks as many of this class as `missing` does, and nothing else.
pub spec fn only_in_class(missing: [Int], class: Int) -> [Int] {
  zeros = missing.map(_ => 0)
  if 0 <= class < missing.size { zeros.with_item_at(class, missing[class]) } else { zeros }
}

// The ways to draw so many stickers from one class's pool.
spec fn Stock.ways_in_pool(self, pool: Int, draws: Int) -> Int {
  decreases draws

  if draws <= 0 { return 1 }
  pool * @ways_in_pool(if @no_duplicates { pool - 1 } else { pool }, draws - 1)
}

// How many of those ways take the class from `missing` down to `left`.
spec fn Stock.leaving_in_pool(self, pool: Int, draws: Int, missing: Int, left: Int) -> Int {
  decreases draws

  if draws <= 0 {
    return if missing == left { 1 } else { 0 }
  }

  next = if @no_duplicates { pool - 1 } else { pool }
  missing * @leaving_in_pool(next, draws - 1, missing - 1, left)
    + (pool - missing) * @leaving_in_pool(next, draws - 1, missing, left)
}

// These two apply them to the stickers of one class in `mix[from..]`.
spec fn Stock.rest_in_class(self, mix: [Int], from: Int, class: Int) -> Int {
  if from < 0 or from > mix.size { return 0 }
  @ways_in_pool(@pool(class, mix[..from]), mix[from..].count_of(class))
}

spec fn Stock.rest_to_leave(
  self,
  mix: [Int],
  from: Int,
  class: Int,
  missing: [Int],
  left: [Int],
) -> Int {
  if from < 0 or from > mix.size { return 0 }
  @leaving_in_pool(
    @pool(class, mix[..from]),
    mix[from..].count_of(class),
    missing.get(class) else 0,
    left.get(class) else 0,
  )
}

proof fn Stock.ways_by_class(self, mix: [Int], from: Int) {
  require @can_fill(mix), 0 <= from <= mix.size
  decreases mix.size - from
  claim @ways(mix, from) == product(@sizes.size, class => @rest_in_class(mix, from, class))

  if from == mix.size {
    counting.product_of_ones(@sizes.size, class => @rest_in_class(mix, from, class))
    return
  }

  @ways_by_class(mix, from + 1)
  counting.product_is_linear(
    @sizes.size,
    mix[from],
    class => @rest_in_class(mix, from, class),
    @pool(mix[from], mix[..from]),
    class => @rest_in_class(mix, from + 1, class),
    0,
    class => @rest_in_class(mix, from + 1, class),
  )
}

proof fn Stock.draws_by_class(self, mix: [Int], from: Int, missing: [Int], left: [Int]) {
  require @can_fill(mix),
    0 <= from <= mix.size,
    missing.size == @sizes.size,
    left.size == @sizes.size
  decreases mix.size - from
  claim @sum_over_draws(mix, from, missing, state => if state == left { 1 } else { 0 })
    == product(@sizes.size, class => @rest_to_leave(mix, from, class, missing, left))

  if from == mix.size {
    if missing == left {
      counting.product_of_ones(
        @sizes.size,
        class => @rest_to_leave(mix, from, class, missing, left),
      )
    } else {
      prove every differs in 0..left.size {
        if missing[differs] != left[differs] {
          product(@sizes.size, class => @rest_to_leave(mix, from, class, missing, left)) == 0
        }
      } by {
        counting.product_with_a_zero(
          @sizes.size,
          differs,
          class => @rest_to_leave(mix, from, class, missing, left),
        )
      }
    }

    return
  }

  drawn = mix[from]
  fewer = missing.with_item_at(drawn, missing[drawn] - 1)
  @draws_by_class(mix, from + 1, fewer, left)
  @draws_by_class(mix, from + 1, missing, left)
  counting.product_is_linear(
    @sizes.size,
    drawn,
    class => @rest_to_leave(mix, from, class, missing, left),
    missing[drawn],
    class => @rest_to_leave(mix, from + 1, class, fewer, left),
    @pool(drawn, mix[..from]) - missing[drawn],
    class => @rest_to_leave(mix, from + 1, class, missing, left),
  )
}

proof fn Stock.ways_of_one_class(self, mix: [Int], from: Int, class: Int) {
  require 0 <= from <= mix.size, every each in mix { each == class }
  decreases mix.size - from
  claim @ways(mix, from) == @ways_in_pool(@pool(class, mix[..from]), mix.size - from)

  if from < mix.size { @ways_of_one_class(mix, from + 1, class) }
}

proof fn Stock.draws_of_one_class(
  self,
  mix: [Int],
  from: Int,
  class: Int,
  missing: [Int],
  left: Int,
) {
  require 0 <= from <= mix.size, every each in mix { each == class }
  require 0 <= class < missing.size, missing.sum() == missing[class]
  decreases mix.size - from
  claim @ways_to_leave(mix, from, missing, left)
    == @leaving_in_pool(@pool(class, mix[..from]), mix.size - from, missing[class], left)

  if from < mix.size {
    @draws_of_one_class(mix, from + 1, class, missing.with_item_at(class, missing[class] - 1), left)
    @draws_of_one_class(mix, from + 1, class, missing, left)
  }
}
