// A puzzle in which the player lays a guideline through a flooded cave, and follows it out blind.
import ./game
import ./stage { Stage }

view Page() {
  <main class="dark game">
    <header>
      <hgroup>
        <h1>"The Line Leads Out"</h1>
        <h2>{game.level.name}</h2>
      </hgroup>
    </header>
    <div class="frame"><Stage/></div>
  </main>
}
