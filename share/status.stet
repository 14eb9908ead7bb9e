// What the screens say of a file, without saying who has it.

pub table Status | label: Str        | tone: Literal {
  waiting        | "Waiting"         | "warning"
  open           | "With an officer" | "primary"
  finished       | "Finished"        | "success"
}

pub data Totals { waiting: Int, open: Int, finished: Int }

pub fn Totals.all(self) -> Int { @waiting + @open + @finished }

// How a file left an officer's desk.
pub table Outcome | label: Str      | tone: Literal {
  finished        | "Finished"      | "success"
  stepped_aside   | "Stepped aside" | "warning"
  taken_back      | "Taken back"    | "hue-1"
  handed_over     | "Handed over"   | "hue-2"
}
