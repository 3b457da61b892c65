import ../share/seen { MinutesAgo }

// What comes with any walk, report or recheck: when it was seen, who by, and which sending of it
// this is. A call has these as three arguments, which its export gathers.
pub data Source {
  minutes_ago: MinutesAgo = 0,
  for_id: Text? = none,  // It's none, or the sender's own id, if it's their own.
  send_id: Int? = none,  // A page gives the same one to each try at it.
}
