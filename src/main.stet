// The recall queue console.
fn main() {}
