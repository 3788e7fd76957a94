// The command comes later, once there are files to read and a report to print.
fn main() {}
