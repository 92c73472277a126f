import ./wording

fn main() {}
