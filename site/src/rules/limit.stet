// Whoever pays for the airtime may limit a call's length. Wherever a limit is none, it's off.

pub const shortest_limit = 10
pub const longest_limit = 18_000
pub type CallLimit = Int where shortest_limit <= it <= longest_limit

pub fn is_before_limit(time: Int, limit: CallLimit?) -> Bool {
  claim result == (limit is none or time < (limit else 0))

  if limit is some(last) { time < last } else { true }
}
