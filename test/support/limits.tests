// The least allowances that are accepted, which a refusal of no memory at all names.
import lfsr { Counter, Pattern, Timer }

pub fn least_allowance(pattern: Pattern, start: u64, work_limit: Size) -> Size {
  _ = Counter(pattern, start, 0, work_limit) catch :allowance_too_small(bytes) { return bytes }
  panic("tables need some memory")
}

pub fn least_timer_allowance(pattern: Pattern, start: u64, length: u64, work_limit: Size) -> Size {
  _ = Timer.with_length(pattern, start, length, 0, work_limit) catch :allowance_too_small(bytes) {
    return bytes
  }

  panic("tables need some memory")
}
