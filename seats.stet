// Arranges an exact number of equal seats in a half circle, a horseshoe or a ring.

pub module
