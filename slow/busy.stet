// Declines a proposal behind ten slow checks. That takes about a minute, so it isn't among the
// scripts in test/.
import ../test/support/hard_lists

fn main() { hard_lists.decline_behind_ten_checks() }
