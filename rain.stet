// Reads and writes rainfall bulletins that carry their own list of field codes.

import ./src/decoder
import ./src/encoder
