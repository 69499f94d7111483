import ./backup

fn main() {}
