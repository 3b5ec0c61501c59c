// The same as slow/lapses.stet, but it's a reopening that lands.
import ../test/support/mass_lapse

fn main() { mass_lapse.lapse_thousands(:reopening) }
