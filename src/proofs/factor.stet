part of factor

// Whether each tick of the machine adds the generator.
spec fn adds_generator(modulus: Modulus, machine: Affine, generator: Position) -> Bool {
  opaque
  every position: Position {
    if modulus.holds(position) { machine.next(position) == modulus.sum(position, generator) }
  }
}

proof fn adds_by_columns(modulus: Modulus, machine: Affine, generator: Position) {
  require machine.linear.width == modulus.degree, machine.offset == generator
  require every at in 0..modulus.degree {
    machine.linear.columns[at] == modulus.sum(unit(at), generator) ^ generator
  }

  claim adds_generator(modulus, machine, generator)

  prove every a: u64 {
    every b: u64 {
      modulus.sum(a ^ b, generator) ^ generator
        == (modulus.sum(a, generator) ^ generator) ^ (modulus.sum(b, generator) ^ generator)
    }
  } by {
    modulus.sum_is_affine(a, b, generator)
  }

  prove every position: Position {
    if modulus.holds(position) { machine.next(position) == modulus.sum(position, generator) }
  } by {
    machine.linear.is_function(bits => modulus.sum(bits, generator) ^ generator, position)
  }
}

// A tick in the cycle's own ring adds the generator once.
proof fn Cycle.ticks_are_multiples(self, ticks: Int) {
  require ticks >= 0
  claim @orbit.state_at(@orbit.modulus.after(ticks)) == @modulus.multiple(@generator, ticks)
  claim @orbit.modulus.holds(@orbit.modulus.after(ticks))

  @orbit.modulus.ticks_on(ticks)
  if ticks == 0 { return }
  @ticks_are_multiples(ticks - 1)
  @orbit.ticks_with_machine(@orbit.modulus.after(ticks - 1))
  @modulus.multiple_holds(@generator, ticks - 1)
  prove @orbit.machine().next(@modulus.multiple(@generator, ticks - 1))
    == @modulus.multiple(@generator, ticks)
}

proof fn Cycle.comes_back(self) {
  claim @orbit.modulus.after(@order) == 0

  @ticks_are_multiples(@order)
  @orbit.is_one_to_one(@orbit.modulus.after(@order), 0)
}

// The baby steps from `count` to the next mark, which is the one at 0 if the cycle ends first.
spec fn steps_to_mark(count: Int, stride: Int, marks: Int, order: Int) -> Int {
  opaque

  require stride >= 1

  if count.ceil_div(stride) < marks {
    count.ceil_div(stride) * stride - count
  } else {
    order - count
  }
}

proof fn Cycle.meets_a_mark(self, marks: Marks, stride: Int, count: Int) {
  require @is_marked_by(marks, stride), stride >= 1, 0 <= count < @order

  spec steps = steps_to_mark(count, stride, marks.size(), @order)
  claim 0 <= steps < stride
    and marks.positions.has(@orbit.modulus.later(@orbit.modulus.after(count), steps))

  next = count.ceil_div(stride)
  @comes_back()
  @orbit.modulus.ticks_on(0)
  @orbit.modulus.later_counts_on(count, steps)
  prove marks.positions[if next < marks.size() { next } else { 0 }]
    == @orbit.modulus.after(count + steps)
}
