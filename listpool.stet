// Holds millions of small, growable lists of u32 in one region, behind four-byte handles.

pub module
