// Narrows down a problem by asking as few questions as it can.

pub module
