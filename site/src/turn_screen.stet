// The supervisor's first screen, which shows where the turn stands.
import ../../src/officers
import ./shell { Shell }

view TurnScreen() at "/turn" in Shell {
  live board = await Server.officers.board()

  <title>"The turn"</title>
  <h1>"The turn"</h1>
  <ol class="list">
    for officer in @board.officers { <li>{officer.name}</li> }
  </ol>
}
