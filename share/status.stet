// How far a file has got, without saying who has it.

pub table Status | label: Str        | tone: Literal {
  waiting        | "Waiting"         | "warning"
  open           | "With an officer" | "primary"
  finished       | "Finished"        | "success"
}

pub data Totals { waiting: Int, open: Int, finished: Int }

pub fn Totals.all(self) -> Int { @waiting + @open + @finished }
