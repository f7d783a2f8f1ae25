// Arithmetic that only claims and proofs use.

// Multiplies `factor(0)` to `factor(count - 1)`.
pub spec fn product(count: Int, factor: fn(Int) -> Int) -> Int {
  decreases count

  if count <= 0 { 1 } else { product(count - 1, factor) * factor(count - 1) }
}

pub proof fn same_products(count: Int, f: fn(Int) -> Int, g: fn(Int) -> Int) {
  require every at in 0..count { f(at) == g(at) }
  decreases count
  claim product(count, f) == product(count, g)

  if count > 0 { same_products(count - 1, f, g) }
}

pub proof fn product_of_ones(count: Int, factor: fn(Int) -> Int) {
  require every at in 0..count { factor(at) == 1 }
  decreases count
  claim product(count, factor) == 1

  if count > 0 { product_of_ones(count - 1, factor) }
}

// Products that differ only in one factor are related as those factors are.
pub proof fn product_is_linear(
  count: Int,
  only: Int,
  whole: fn(Int) -> Int,
  a: Int,
  f: fn(Int) -> Int,
  b: Int,
  g: fn(Int) -> Int,
) {
  require 0 <= only < count, whole(only) == a * f(only) + b * g(only)
  require every at in 0..count { at == only or (whole(at) == f(at) and whole(at) == g(at)) }
  decreases count
  claim product(count, whole) == a * product(count, f) + b * product(count, g)

  if only < count - 1 {
    product_is_linear(count - 1, only, whole, a, f, b, g)
  } else {
    same_products(only, whole, f)
    same_products(only, whole, g)
  }
}

pub proof fn product_with_a_zero(count: Int, only: Int, factor: fn(Int) -> Int) {
  require 0 <= only < count, factor(only) == 0
  claim product(count, factor) == 0
}

pub proof fn product_ends_in_ones(count: Int, from: Int, factor: fn(Int) -> Int) {
  require 0 <= from <= count, every at in from..count { factor(at) == 1 }
  decreases count
  claim product(count, factor) == product(from, factor)

  if count > from { product_ends_in_ones(count - 1, from, factor) }
}

pub proof fn product_is_not_negative(count: Int, factor: fn(Int) -> Int) {
  require every at in 0..count { factor(at) >= 0 }
  decreases count
  claim product(count, factor) >= 0

  if count > 0 { product_is_not_negative(count - 1, factor) }
}

// The number of ways to choose `k` things out of `n`.
pub spec fn choose(n: Int, k: Int) -> Int {
  decreases n
  claim result >= 0
  claim k <= max(n, 0) or result == 0

  if k == 0 { return 1 }
  if k < 0 or n <= 0 { return 0 }
  choose(n - 1, k - 1) + choose(n - 1, k)
}

pub proof fn choose_one_more(n: Int, k: Int) {
  require n >= 0, k >= 0
  decreases n
  claim (k + 1) * choose(n, k + 1) == (n - k) * choose(n, k)

  if n > 0 {
    choose_one_more(n - 1, k)
    if k > 0 { choose_one_more(n - 1, k - 1) }
  }
}

pub proof fn choose_from_one_fewer(n: Int, k: Int) {
  require n >= 0, k >= 0
  claim n * choose(n - 1, k) == (n - k) * choose(n, k)
}

// The ways to choose `taken + more` things out of two groups, with at least `taken` from the first.
pub spec fn choose_from_two(first: Int, taken: Int, second: Int, more: Int) -> Int {
  decreases more

  if more <= 0 { return choose(first, taken) }
  choose_from_two(first, taken + 1, second, more - 1) + choose(first, taken) * choose(second, more)
}

proof fn second_group_grows(first: Int, taken: Int, second: Int, more: Int) {
  require more >= 1, second >= 1
  decreases more
  claim choose_from_two(first, taken, second, more)
    == choose_from_two(first, taken, second - 1, more)
      + choose_from_two(first, taken, second - 1, more - 1)

  if more > 1 { second_group_grows(first, taken + 1, second, more - 1) }
}

// This is Vandermonde's identity.
pub proof fn two_groups_make_one(first: Int, second: Int, k: Int) {
  require first >= 0, second >= 0, k >= 0
  decreases second
  claim choose_from_two(first, 0, second, k) == choose(first + second, k)

  if second > 0 and k > 0 {
    second_group_grows(first, 0, second, k)
    two_groups_make_one(first, second - 1, k)
    two_groups_make_one(first, second - 1, k - 1)
  }
}
