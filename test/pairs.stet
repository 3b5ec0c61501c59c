// Times a rule that shares no traffic, on a list that takes seconds to check in full.
import ./support/hard_lists

fn main() { hard_lists.add_to_pairs() }
