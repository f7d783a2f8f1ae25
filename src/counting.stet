// Arithmetic that only claims and proofs use.

// Multiplies `factor(0)` to `factor(count - 1)`.
pub spec fn product(count: Int, factor: fn(Int) -> Int) -> Int {
  decreases count

  if count <= 0 { 1 } else { product(count - 1, factor) * factor(count - 1) }
}

pub proof fn same_products(count: Int, f: fn(Int) -> Int, g: fn(Int) -> Int) {
  require every at in 0..count { f(at) == g(at) }
  decreases count
  claim product(count, f) == product(count, g)

  if count > 0 { same_products(count - 1, f, g) }
}

pub proof fn product_of_ones(count: Int, factor: fn(Int) -> Int) {
  require every at in 0..count { factor(at) == 1 }
  decreases count
  claim product(count, factor) == 1

  if count > 0 { product_of_ones(count - 1, factor) }
}

// Products that differ only in one factor are related as those factors are.
pub proof fn product_is_linear(
  count: Int,
  only: Int,
  whole: fn(Int) -> Int,
  a: Int,
  f: fn(Int) -> Int,
  b: Int,
  g: fn(Int) -> Int,
) {
  require 0 <= only < count, whole(only) == a * f(only) + b * g(only)
  require every at in 0..count { at == only or (whole(at) == f(at) and whole(at) == g(at)) }
  decreases count
  claim product(count, whole) == a * product(count, f) + b * product(count, g)

  if only < count - 1 {
    product_is_linear(count - 1, only, whole, a, f, b, g)
  } else {
    same_products(only, whole, f)
    same_products(only, whole, g)
  }
}

pub proof fn product_with_a_zero(count: Int, only: Int, factor: fn(Int) -> Int) {
  require 0 <= only < count, factor(only) == 0
  claim product(count, factor) == 0

  product_is_linear(count, only, factor, 0, factor, 0, factor)
}
