// Allowances that several tests need.
import lfsr { Counter, Pattern, Timer }

// What a timer may keep, beside 16 bytes a tick.
pub const spare_bytes = 32 * 1024

// Larger tables would make the tests slow.
pub const most_bytes = 2 << 20

// Asking with no memory at all gets a refusal that names the least.
pub fn least_allowance(pattern: Pattern, start: u64, work_limit: Size) -> Size {
  _ = Counter(pattern, start, 0, work_limit) catch :allowance_too_small(bytes) { return bytes }
  panic("tables need some memory")
}

pub fn least_timer_allowance(pattern: Pattern, start: u64, length: u64, work_limit: Size) -> Size {
  _ = Timer.with_length(pattern, start, length, 0, work_limit) catch :allowance_too_small(bytes) {
    return bytes
  }

  panic("tables need some memory")
}
