// Runs the built server with the largest lists of changes.
import ./support/fill

fn main() { fill.fill_by_hundreds() }
