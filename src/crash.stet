// What can go wrong during a count, so that nobody can tell what moved meanwhile.

pub table Crash | cause: Str {
  restart       | "the machine restarted"
  torn_write    | "a write to the journal was cut short"
  counter_gone  | "its terminal stopped"
}
