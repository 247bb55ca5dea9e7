import ./game
import ./passengers { Passengers }

view Page() {
  <main class="dark">
    <Passengers commission={game.commission} people={game.people}/>
  </main>
}
