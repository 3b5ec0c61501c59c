// Times a removal, from a list that would then take minutes to check in full.
import ./support/hard_lists

fn main() { hard_lists.remove_from_nested() }
