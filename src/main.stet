import ./picture

fn main() {}
