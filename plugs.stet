// Plans the cement plugs that seal an abandoned well, from a caliper log of its diameter.

// A panic would end the C program that calls this, so none is allowed here or in src/.
must not panic

import ./src/well
