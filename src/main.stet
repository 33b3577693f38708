import ./gather

fn main() {}
