// Runs each command on the large ledger in which every laboratory has a shared part. It can take
// a minute, so the gate leaves it out. Run it in an empty folder, with PROGRAM set to the built
// tool.
import ../test/large

fn main() { large.check_commands(large.full_size, all_share: true) }
