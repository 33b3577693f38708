import ./timing

fn main() {}
