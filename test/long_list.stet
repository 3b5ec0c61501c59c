// Runs the built server with a long list. slow/full_list.stet does the same with a full one.
import ./support/crossing_list

fn main() { crossing_list.fill_and_restart(1_000) }
