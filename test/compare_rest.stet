// Runs the gate's burns that compare.stet leaves for a second script.
import ./compare { first_part, gate_count }

fn main() -> u8 { compare.run(first_part, gate_count - first_part) }
