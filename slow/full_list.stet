// Fills the list to its limit with rules that are slow to check. It takes about half an hour,
// so it isn't among the scripts in test/.
import ../test/support/fill

fn main() { fill.fill_and_restart(5_000) }
