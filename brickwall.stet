// Sets out a brick wall around its doors and windows. All lengths are whole millimeters.

import ./src/problem { Problem }
import ./src/wall { Wall }

// Fails if the wall's description makes no sense.
export fn check_wall(wall: Wall) fails Problem { problem.check(wall) }

// Returns a sentence for the user, which counts openings and courses from 1.
export fn describe(refusal: Problem) -> Text { "{refusal}" }
