// The first screen, which has every boat that the person may see.
import ../../src/board
import ./layout { Shell }

view BoardScreen() at "/" in Shell {
  live boats = await Server.board.boats()

  <h1>"Board"</h1>
  if @boats.is_empty() { <p class="empty">"There are no boats yet."</p> }
  <ul class="list">
    for boat in @boats { <li>"{boat.name} {boat.mark}"</li> }
  </ul>
}
