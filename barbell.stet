// Turns the readings from a cord on a barbell into repetitions and sets.

import ./src/cord
