// Lapses 5,000 of the largest proposals in one landing. Setting them up takes over a minute, so it
// isn't among the scripts in test/.
import ../test/support/mass_lapse

fn main() { mass_lapse.lapse_thousands(:approval) }
