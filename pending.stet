// Boils a long run of edits to a synced folder down to a short list of remote operations.

import ./core/tree
