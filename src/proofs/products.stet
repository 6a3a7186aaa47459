part of ring

// Products modulo a polynomial obey the usual laws.

pub proof fn Modulus.shifting_adds(self, a: u64, b: u64) {
  claim @shifted(a ^ b) == @shifted(a) ^ @shifted(b)
}

pub proof fn Modulus.holds_the_basics(self) {
  claim @holds(0) and @holds(1) and @holds(@lower_terms()) and @shifted(0) == 0
}

pub proof fn Modulus.holds_shift(self, bits: u64) { claim @holds(@shifted(bits)) }

pub proof fn Modulus.holds_sum(self, a: u64, b: u64) {
  require @holds(a), @holds(b)
  claim @holds(a ^ b)
}

proof fn Modulus.shifts_by_terms(self, bits: u64) {
  require @holds(bits)
  claim (bits <<% 1) ^ (@terms & (0 -% (bits >> (@degree - 1)))) == @shifted(bits)
  claim @holds(@shifted(bits))

  @holds_shift(bits)
  prove fits(bits, @degree)
  if has_bit(bits, @degree - 1) {
    prove 0 -% (bits >> (@degree - 1)) == u64.max_value()
    prove bits <<% 1 == low_bits(bits <<% 1, @degree) ^ unit(@degree)
  } else {
    prove bits <<% 1 == low_bits(bits <<% 1, @degree)
  }
}

pub proof fn Modulus.shifting_is_linear(self) {
  claim is_linear(bits => @shifted(bits))

  prove every a: u64 {
    every b: u64 { @shifted(a ^ b) == @shifted(a) ^ @shifted(b) }
  } by {
    @shifting_adds(a, b)
  }
}

// Below the top, a shift is a plain one.
pub proof fn Modulus.shifts_plainly(self, bits: u64) {
  require fits(bits, @degree - 1)
  claim @shifted(bits) == bits <<% 1
}

pub proof fn Modulus.shifts_unit(self, at: Int) {
  require 0 <= at < @degree
  claim @holds(unit(at))
  claim @shifted(unit(at)) == if at + 1 < @degree { unit(at + 1) } else { @lower_terms() }
}

pub proof fn Modulus.product_unfolds(self, a: u64, b: u64) {
  claim @product(a, b) == @shifted(@product(a >> 1, b)) ^ if a & 1 == 1 { b } else { 0 }
  claim @product(0, b) == 0
}

pub proof fn Modulus.product_holds(self, a: u64, b: u64) {
  require @holds(b)
  claim @holds(@product(a, b))

  @holds_shift(@product(a >> 1, b))
  @holds_sum(@shifted(@product(a >> 1, b)), b)
}

pub proof fn Modulus.distributes(self, a: u64, b: u64, other: u64) {
  claim @product(a ^ b, other) == @product(a, other) ^ @product(b, other)
  claim @product(other, a ^ b) == @product(other, a) ^ @product(other, b)

  @shifting_is_linear()
  xor.applying_adds(a, b, bits => @shifted(bits), other)
  xor.applying_to_a_sum(other, bits => @shifted(bits), a, b)
}

pub proof fn Modulus.product_is_linear(self, other: u64) {
  claim is_linear(bits => @product(other, bits)) and is_linear(bits => @product(bits, other))
  claim @product(other, 0) == 0 and @product(0, other) == 0

  prove every a: u64 {
    every b: u64 {
      @product(other, a ^ b) == @product(other, a) ^ @product(other, b)
        and @product(a ^ b, other) == @product(a, other) ^ @product(b, other)
    }
  } by {
    @distributes(a, b, other)
  }
}

pub proof fn Modulus.shifts_product(self, a: u64, b: u64) {
  claim @product(a, @shifted(b)) == @shifted(@product(a, b))

  @shifting_is_linear()
  xor.applying_commutes(a, bits => @shifted(bits), bits => @shifted(bits), b)
}

pub proof fn Modulus.one_is_neutral(self, a: u64) {
  require @holds(a)
  decreases a
  claim @product(a, 1) == a and @product(1, a) == a

  @product_unfolds(a, 1)
  if a == 0 { return }
  prove fits(a >> 1, @degree - 1) and @holds(a >> 1)
  @one_is_neutral(a >> 1)
}

pub proof fn Modulus.factors_swap(self, a: u64, b: u64, c: u64) {
  claim @product(a, @product(b, c)) == @product(b, @product(a, c))

  @product_is_linear(a)
  prove every bits: u64 { @product(a, @shifted(bits)) == @shifted(@product(a, bits)) } by {
    @shifts_product(a, bits)
  }

  xor.applying_commutes(b, bits => @shifted(bits), bits => @product(a, bits), c)
}

pub proof fn Modulus.commutes(self, a: u64, b: u64) {
  require @holds(a), @holds(b)
  claim @product(a, b) == @product(b, a)

  @factors_swap(a, b, 1)
  @one_is_neutral(a)
}

pub proof fn Modulus.associates(self, a: u64, b: u64, c: u64) {
  require @holds(b), @holds(c)
  claim @product(@product(a, b), c) == @product(a, @product(b, c))

  @product_holds(a, b)
  @commutes(@product(a, b), c)
  @factors_swap(c, a, b)
}

// The terms of `b` times x^at that are below x^degree, and those from there up.
spec fn Modulus.kept(self, at: Int, b: u64) -> u64 {
  opaque

  require 0 <= at < @degree

  low_bits(b <<% at, @degree)
}

spec fn Modulus.spilled(self, at: Int, b: u64) -> u64 {
  opaque

  require 0 <= at < @degree

  (b >> 1) >> (@degree - 1 - at)
}

proof fn Modulus.spills_one_more(self, at: Int, b: u64) {
  require 0 < at < @degree

  spec (kept, spilled) = (@kept(at - 1, b), @spilled(at, b))
  claim spilled >> 1 == @spilled(at - 1, b)
  claim @shifted(kept) == @kept(at, b) ^ if spilled & 1 == 1 { @lower_terms() } else { 0 }
  claim unit(at) >> 1 == unit(at - 1) and unit(at) & 1 == 0

  prove has_bit(kept, @degree - 1) == (spilled & 1 == 1)
  prove low_bits(kept <<% 1, @degree) == @kept(at, b)
}

proof fn Modulus.reduces_shift(self, at: Int, b: u64) {
  require 0 <= at < @degree, @holds(b)
  claim @kept(at, b) ^ @product(@spilled(at, b), @lower_terms()) == @product(unit(at), b)

  @holds_the_basics()
  @product_unfolds(unit(at), b)
  @product_unfolds(@spilled(at, b), @lower_terms())
  if at == 0 {
    prove @spilled(at, b) == 0 and @kept(at, b) == b
    return
  }

  @reduces_shift(at - 1, b)
  @spills_one_more(at, b)
  @shifting_adds(@kept(at - 1, b), @product(@spilled(at - 1, b), @lower_terms()))
}

pub proof fn Modulus.overflow_is_product(self, overflow: Matrix, excess: u64) {
  require @is_reduced_by(overflow), @holds(excess)
  claim overflow.value(excess) == @product(excess, @lower_terms())

  @shifting_is_linear()
  overflow.is_polynomial(bits => @shifted(bits), excess)
}

pub proof fn Modulus.reduces_product(self, overflow: Matrix, a: u64, b: u64) {
  require @is_reduced_by(overflow), @holds(a), @holds(b)
  claim @holds(quotient(a, b, @degree))
  claim remainder(a, b, @degree) ^ overflow.value(quotient(a, b, @degree)) == @product(a, b)

  carryless.quotient_fits(a, b, @degree)
  @overflow_is_product(overflow, quotient(a, b, @degree))
  @product_is_linear(b)
  prove every one: u64 {
    every other: u64 {
      @reduced(one ^ other, b) == @reduced(one, b) ^ @reduced(other, b)
    }
  } by {
    carryless.split_adds(one, other, b, @degree)
    @distributes(quotient(one, b, @degree), quotient(other, b, @degree), @lower_terms())
  }

  prove every at in 0..@degree { @reduced(unit(at), b) == @product(unit(at), b) } by {
    carryless.split_by_unit(at, b, @degree)
    @reduces_shift(at, b)
  }

  xor.agree(bits => @reduced(bits, b), bits => @product(bits, b), @degree, a)
}

spec fn Modulus.reduced(self, a: u64, b: u64) -> u64 {
  remainder(a, b, @degree) ^ @product(quotient(a, b, @degree), @lower_terms())
}

pub proof fn Modulus.splits_at_top(self, bits: u64) {
  require @holds(bits)

  spec low = low_bits(bits, @degree - 1)
  claim fits(low, @degree - 1)
    and fits(low, 63)
    and (bits == low or bits == low ^ unit(@degree - 1))
}
