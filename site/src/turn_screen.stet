// The supervisor's first screen, which shows where the turn stands.
import avatar { Avatar }
import icons { Icon }
import ../../src/officers { Board }
import ./parts { FileTotals }
import ./roster { Roster }
import ./shell { Shell }

view TurnScreen() at "/turn" in Shell {
  live board = await Server.officers.board()

  <title>"The turn"</title>
  <header>
    <hgroup>
      <h1>"The turn"</h1>
      <p>
        "Each file goes to the available officer with the lowest total. A tie goes by the fixed order."
      </p>
    </hgroup>
  </header>
  <FileTotals totals={@board.totals}/>
  if @board.totals.waiting > 0 { <Waiting board={@board}/> }
  if @board.officers.is_empty() {
    <p class="empty">
      <Icon name={icons.users}/>
      "There are no officers yet."
      <a class="button primary" href="/people">"Invite the first"</a>
    </p>
  } else {
    <Upcoming names={@board.upcoming}/>
    <section>
      <hgroup>
        <h2>"Officers"</h2>
        <p>
          "An officer's count is their finished files and their open ones. With their credit for time away, it makes their total."
        </p>
      </hgroup>
      <p class="the-mark">
        "The mark is "
        <strong>{@board.mark}</strong>
        ", the highest total that any officer has ever had."
      </p>
      <Roster board={@board}/>
    </section>
  }
}

view Waiting(board: Board) {
  live more = board.totals.waiting - board.oldest_waiting.size

  <div class="alert warning waiting" role="status">
    <div>
      <strong>{board.totals.waiting.with_noun("file is waiting", "files are waiting")}</strong>
      <p>
        if board.upcoming.is_empty() {
          "Nobody is available. "
        } else {
          "Everyone who is available has stepped aside. "
        }
        "A file is dealt as soon as someone can take it."
      </p>
      <p class="row">
        for file in board.oldest_waiting {
          <a class="reference" href="/files/{file.key}">{file.reference}</a>
        }
        if @more > 0 {
          <a href="/files?filter=status:waiting">"and {@more} more"</a>
        }
      </p>
    </div>
  </div>
}

view Upcoming(names: [Text]) {
  <section>
    <hgroup>
      <h2>"Coming up"</h2>
      <p>"Who the next new files will go to, if nothing changes."</p>
    </hgroup>
    if names.is_empty() {
      <p class="status warning">"Nobody is available, so new files will wait."</p>
    } else {
      <ol class="upcoming">
        for i, name in names key i {
          <li>
            <small>
              if i == 0 { "Next" } else { "Then" }
            </small>
            <Avatar name={name} aria-hidden="true"/>
            <span class="name">{name}</span>
          </li>
        }
      </ol>
    }
  </section>
}
