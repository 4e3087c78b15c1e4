// The laws about several calls, and about reading. This module is only here for its proofs, and
// users can't import it. A claim about one call is on that call, and the rest is under proofs/:
// - laws/ has this module's parts, with a file for each law.
// - terms/ defines the words that a module's claims use. Read terms/listpool.stet to know just what
//   a call promises, and terms/region.stet for what the allocator keeps true.
// - lemmas/ has the steps that a module's proofs need. You only need those to mend a proof.
// - found/ has the searches that the prover saved.

part proofs/laws/alternating, proofs/laws/any_calls, proofs/laws/asking, proofs/laws/reading
part proofs/laws/reserved_room

// These two aren't laws, but what the laws on a run of calls are built from.
part proofs/laws/making_calls, proofs/laws/plain_model

import ./listpool { ByteLimit, FrozenHandle, FrozenPool, Full, Handle, Pool }
import ./proofs/terms/sets
