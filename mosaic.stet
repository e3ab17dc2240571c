// Plans a picture that's made of cards held up in a stadium's stand.

import ./design
import ./projection
