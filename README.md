# listpool
A pool that holds millions of small, growable integer lists behind four-byte handles. SPEC.md says what it's for.
