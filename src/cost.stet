// The memory that a method's tables take, and the most lookups that it takes for a reading.
pub data Cost { bytes: Int, lookups: Int }

pub fn Cost.is_within(self, limits: Cost) -> Bool {
  @bytes <= limits.bytes and @lookups <= limits.lookups
}
