// What every layer needs to know about the frame, and how brightly each thing is drawn. Touching a
// route or a city turns on a spotlight, which brightens what it includes and dims the rest.
import shading { mix }
import ../rules/basics { Airline }
import ../world/focus { Focus }
import ../world/journal { Journey }
import ./camera { Camera }

// `seconds` drives the shimmer, and `fraction` is how far the game has gone into its minute.
// `spotlight` goes from 0 to 1 as it fades in.
pub data Stage { camera: Camera, seconds: F32, fraction: F32, spotlight: F32 }

// The `featured` airline is the brighter one while the spotlight is off.
pub data Emphasis { featured: Airline = :player, focus: Focus? = none }

pub data Shine { usual: F32 = 1, spotlit: F32 = 1 }

pub fn Shine.on(self, stage: Stage) -> F32 { mix(@usual, @spotlit, stage.spotlight) }

pub fn Emphasis.shine(self, journey: Journey) -> Shine {
  is_included = @focus is some(focus) and focus.includes(journey)
  Shine {
    usual: if journey.airline == @featured { 1.0 } else { 0.2 },
    spotlit: if is_included { 2.0 } else { 0.015 },
  }
}
