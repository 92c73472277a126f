import ./script

fn main() {}
