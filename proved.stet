// Stet looks for a file of this name, and proves the modules that it imports together, as a
// library. So it keeps the name, and imports each file of laws about several calls.

import ./like_for_like
import ./no_overflow
