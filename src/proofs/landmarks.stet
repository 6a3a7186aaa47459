part of landmarks

spec fn Slots.tag_of(self, window: u64) -> u64 {
  opaque
  (window >> landmark_bits) <<% @tag_shift
}

spec fn Slots.rest_of(self, entry: u64) -> u64 {
  opaque
  low_bits(entry, @tag_shift)
}

// Whether probing from `slot` meets the entry before it meets a free slot.
spec fn leads_to(entries: [u64], slot: Int, entry: u64, probes: Int) -> Bool {
  decreases probes

  probes > 0
    and 0 <= slot < entries.size
    and entries[slot] != 0
    and (entries[slot] == entry
      or leads_to(entries, if slot + 1 == entries.size { 0 } else { slot + 1 }, entry, probes - 1))
}

spec fn only_fills(before: [u64], after: [u64]) -> Bool {
  after.size == before.size and every slot, entry in before { entry == 0 or after[slot] == entry }
}

proof fn still_leads_to(before: [u64], after: [u64], slot: Int, entry: u64, probes: Int) {
  require only_fills(before, after), leads_to(before, slot, entry, probes)
  decreases probes
  claim leads_to(after, slot, entry, probes)

  if before[slot] != entry {
    still_leads_to(
      before,
      after,
      if slot + 1 == before.size { 0 } else { slot + 1 },
      entry,
      probes - 1,
    )
  }
}

spec fn home(window: u64, size: Int) -> Int {
  opaque
  (window *% golden_ratio) * size / (1 << 64)
}

spec fn Slots.has(self, window: u64, rest: u64) -> Bool {
  leads_to(@entries, home(window, @entries.size), @tag_of(window) | rest, most_probes)
}

proof fn Slots.entry_splits(self, window: u64, rest: u64) {
  require rest >> @tag_shift == 0

  spec entry = @tag_of(window) | rest
  claim @rest_of(entry) == rest and entry ^ @tag_of(window) == rest and (rest == 0 or entry != 0)
}

proof fn Slots.tags_match(self, entry: u64, stored: u64, window: u64) {
  require entry == @tag_of(stored) | @rest_of(entry), (entry ^ @tag_of(window)) >> @tag_shift == 0
  claim entry ^ @tag_of(window) == @rest_of(entry) and @tag_of(stored) == @tag_of(window) by {
    cases @tag_shift
  }
}

proof fn Slots.whole_tags_fix_bits(self, a: u64, b: u64, degree: Int) {
  require @tag_of(a) == @tag_of(b),
    a & 0x7ff == b & 0x7ff,
    1 <= degree <= 64,
    degree <= landmark_bits + 64 - @tag_shift
  claim low_bits(a, degree) == low_bits(b, degree)
}

// The ticks to the landmark that the rest of an entry names.
spec fn ticks_in(rest: u64, spacing: Int) -> Int {
  (rest / (1 << lead_bits) - 1) * spacing + rest % (1 << lead_bits)
}

spec fn Slots.is_true(self, entry: u64, modulus: Modulus, spacing: Int) -> Bool {
  opaque
  ticks = ticks_in(@rest_of(entry), spacing)
  window = window_of(modulus, modulus.after(ticks))
  @rest_of(entry) >= 1 << lead_bits
    and 0 <= ticks < 1 << 62
    and window & 0x7ff == 0x7fe
    and entry == @tag_of(window) | @rest_of(entry)
}

spec fn Slots.are_true(self, modulus: Modulus, spacing: Int) -> Bool {
  every entry in @entries { entry == 0 or @is_true(entry, modulus, spacing) }
}

spec fn rest_for(step: Int, lead: Int) -> u64 { u64.wrap((step + 1) * (1 << lead_bits) + lead) }

// Whether the table has the first landmark from a giant step, which is `lead` ticks on.
spec fn Slots.has_step(self, modulus: Modulus, spacing: Int, step: Int, lead: Int) -> Bool {
  opaque
  origin = modulus.after(step * spacing)
  0 <= lead < 1 << lead_bits
    and 0 <= step < 1 << 40
    and rest_for(step, lead) >> @tag_shift == 0
    and is_clear(modulus, origin, 0, lead)
    and is_landmark(modulus, origin, lead)
    and @has(window_at(modulus, origin, lead), rest_for(step, lead))
}

spec fn Slots.has_steps(self, modulus: Modulus, spacing: Int, leads: [Int]) -> Bool {
  opaque
  @are_true(modulus, spacing)
    and every step, lead in leads { @has_step(modulus, spacing, step, lead) }
}

proof fn rest_names_ticks(step: Int, lead: Int, spacing: Int) {
  require 0 <= lead < 1 << lead_bits, 0 <= step < 1 << 40
  claim ticks_in(rest_for(step, lead), spacing) == step * spacing + lead
    and rest_for(step, lead) >= 1 << lead_bits
}

proof fn Slots.keeps_step(
  self,
  filled: Slots,
  modulus: Modulus,
  spacing: Int,
  step: Int,
  lead: Int,
) {
  require @has_step(modulus, spacing, step, lead),
    only_fills(@entries, filled.entries),
    filled.tag_shift == @tag_shift
  claim filled.has_step(modulus, spacing, step, lead)

  window = window_at(modulus, modulus.after(step * spacing), lead)
  still_leads_to(
    @entries,
    filled.entries,
    home(window, @entries.size),
    @tag_of(window) | rest_for(step, lead),
    most_probes,
  )
}

proof fn Slots.takes_step(
  self,
  filled: Slots,
  modulus: Modulus,
  spacing: Int,
  leads: [Int],
  lead: Int,
) {
  spec step = leads.size
  spec origin = modulus.after(step * spacing)
  spec window = window_at(modulus, origin, lead)

  require @has_steps(modulus, spacing, leads), spacing >= 1, step * spacing < 1 << 61
  require 0 <= lead < 1 << lead_bits, step < 1 << 40, rest_for(step, lead) >> @tag_shift == 0
  require is_clear(modulus, origin, 0, lead), is_landmark(modulus, origin, lead)
  require @gains(filled, window, rest_for(step, lead))

  claim filled.has_steps(modulus, spacing, leads + [lead])

  @entry_splits(window, rest_for(step, lead))
  modulus.later_counts_on(step * spacing, lead)
  prove every each_entry in filled.entries {
    each_entry == 0 or filled.is_true(each_entry, modulus, spacing)
  }

  prove every at in 0..step { filled.has_step(modulus, spacing, at, leads[at]) } by {
    @keeps_step(filled, modulus, spacing, at, leads[at])
  }
}

// Whether `filled` is this table with one more entry.
spec fn Slots.gains(self, filled: Slots, window: u64, rest: u64) -> Bool {
  filled.tag_shift == @tag_shift
    and only_fills(@entries, filled.entries)
    and filled.has(window, rest)
    and every slot in 0..@entries.size {
      filled.entries[slot] == @entries[slot] or filled.entries[slot] == @tag_of(window) | rest
    }
}

// An entry that matches a whole tag is for this very position.
proof fn Landmarks.match_is_true(
  self,
  position: Position,
  baby_steps: Int,
  entry: u64,
  order: Int,
) {
  spec modulus = @stream.modulus
  spec window = window_at(modulus, position, baby_steps)
  spec rest = entry ^ @slots.tag_of(window)

  require modulus.holds(position), baby_steps >= 0, is_landmark(modulus, position, baby_steps)
  require @slots.is_true(entry, modulus, @spacing), rest >> @slots.tag_shift == 0
  require order >= 1, modulus.after(order) == 0

  claim rest >= 1 << lead_bits and 0 <= ticks_in(rest, @spacing) < 1 << 62
  claim if modulus.degree <= landmark_bits + 64 - @slots.tag_shift {
    position == modulus.after((ticks_in(rest, @spacing) - baby_steps).floor_mod(order))
  }

  ticks = ticks_in(@slots.rest_of(entry), @spacing)
  stored = window_of(modulus, modulus.after(ticks))
  @slots.tags_match(entry, stored, window)
  if modulus.degree > landmark_bits + 64 - @slots.tag_shift { return }
  @slots.whole_tags_fix_bits(stored, window, modulus.degree)
  modulus.ticks_on(ticks)
  modulus.later_ticks_on(position, baby_steps)
  @stream.tells_apart(modulus.after(ticks), modulus.later(position, baby_steps))
  modulus.goes_back(position, baby_steps, ticks, order)
}

// The first giant step from `count` on, which is the one at 0 if the cycle ends first.
spec fn Landmarks.step_from(self, count: Int) -> Int {
  step = if @spacing >= 1 { count.ceil_div(@spacing) } else { 0 }
  if 0 <= step < @leads.size { step } else { 0 }
}

spec fn Landmarks.gap_from(self, count: Int, order: Int) -> Int {
  opaque
  if @step_from(count) == 0 and count > 0 {
    order - count
  } else {
    @step_from(count) * @spacing - count
  }
}

spec fn Landmarks.lead_from(self, count: Int) -> Int { @leads.get(@step_from(count)) else 0 }

// The rest of the entry that a search from `count` comes to.
spec fn Landmarks.rest_from(self, count: Int) -> u64 {
  opaque
  rest_for(@step_from(count), @lead_from(count))
}

spec fn Landmarks.goal_from(self, count: Int, order: Int) -> Int {
  opaque
  @gap_from(count, order) + @lead_from(count)
}

proof fn Landmarks.has_goal(self, count: Int, order: Int, stride: Int) {
  require @serves(order, stride), 0 <= count < order

  spec modulus = @stream.modulus
  spec position = modulus.after(count)
  spec gap = @gap_from(count, order)
  spec goal = @goal_from(count, order)
  spec rest = @rest_from(count)
  claim 0 <= gap <= @spacing and gap <= goal < gap + (1 << lead_bits)
  claim is_clear(modulus, position, gap, goal) and is_landmark(modulus, position, goal)
  claim @slots.has(window_at(modulus, position, goal), rest) and rest >> @slots.tag_shift == 0
  claim (ticks_in(rest, @spacing) - goal).floor_mod(order) == count

  (step, lead) = (@step_from(count), @lead_from(count))
  prove @slots.has_step(modulus, @spacing, step, lead)
  modulus.later_counts_on(count, gap)
  prove modulus.later(position, gap) == modulus.after(step * @spacing)
  modulus.later_adds(position, gap, lead)
  stream.clear_from_later(modulus, position, gap, lead)
  rest_names_ticks(step, lead, @spacing)
}
