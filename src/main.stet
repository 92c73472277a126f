import ./lettering
import ./script

fn main() {}
