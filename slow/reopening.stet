// The same as slow/lapses.stet, but it's a reopening that lands.
import ../test/support/fill

fn main() { fill.lapse_thousands(:reopening) }
