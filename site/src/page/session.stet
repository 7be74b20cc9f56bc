// The game that's being played. Only this file can change it: week.stet starts one, clock.stet
// moves it on, and orders.stet gives the player's orders.
import ../world/game { Command, Game, News }
import ../world/maps

pub var game = Game.new(maps.first)
pub var games_started = 1

// The game changes at every frame. This copy changes only with the map, so its views are seldom
// redrawn.
pub var atlas = @game.airways.atlas

pub live spare_planes = @game.airways.spare_planes(:player)

pub fn begin(take chosen: Game) {
  @game = chosen
  @games_started += 1
  @atlas = @game.airways.atlas
}

// Returns false if the order is refused.
pub fn give(command: Command) -> ignorable Bool { @game.give(command) }

// Plays one minute, and returns what happened in it.
pub fn step() -> List<News> {
  @game.step()
  @game.take_news()
}
