// Declines and withdraws proposals on a server that's held up, and then tries to land them.
import ./support/hard_lists

fn main() { hard_lists.stop_behind_anything() }
