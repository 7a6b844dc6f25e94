// Finds level, sunny sites in a deep valley, for a mapping tool that's written in C.

import ./src/horizons
import ./src/sunlight
import ./src/patches
