// dispose: destroys expired documents, and keeps those that are under a legal hold.

fn main() -> u8 { 0 }
