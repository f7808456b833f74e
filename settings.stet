// What a user says about the streams and the buffer.

// Items per second. The range keeps every time that's worked out from it finite.
pub type Rate = F64 where 1e-9 <= it <= 1e15

pub data Settings {
  // The rate that both streams claim.
  rate: Rate,
  // The average fill to aim for. Allow for a block of each stream, and for late reports.
  target: Size,
  // The most items that the buffer holds. Twice the target is usual.
  capacity: Size,
} where 0 < target <= capacity
