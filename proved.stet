// This brings the public modules together, so that the index's claim about who writes to the flash
// is proved for the whole package.

import ./asteroid_index
import ./flash
import ./simulated_flash
