// What the screens say of a file. A Status doesn't say who has it.

pub table Status | label: Str        | tone: Literal {
  waiting        | "Waiting"         | "warning"
  open           | "With an officer" | "primary"
  finished       | "Finished"        | "success"
}

// Why a finished file can't be reopened now.
pub fn reopening_waits_for(name: Str) -> Text {
  "{name}, who finished it, is away. It can be reopened once they're back or retired."
}

pub data Totals { waiting: Int, open: Int, finished: Int }

pub fn Totals.all(self) -> Int { @waiting + @open + @finished }

// How a file left an officer's desk.
pub table Outcome | label: Str      | tone: Literal {
  finished        | "Finished"      | "success"
  stepped_aside   | "Stepped aside" | "warning"
  taken_back      | "Taken back"    | "hue-1"
  handed_over     | "Handed over"   | "hue-2"
}
