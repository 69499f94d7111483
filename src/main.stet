import ./parity

fn main() {}
