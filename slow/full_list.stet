// Fills the list to its limit with rules that are slow to check. It takes about half an hour,
// so it isn't among the scripts in test/.
import ../test/support/crossing_list

fn main() { crossing_list.fill_and_restart(5_000) }
