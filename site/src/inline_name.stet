import ../../share/direction

// A person's, a plan's or a feature's name among other words, which it leaves in order.
pub view InlineName(name: Str) { <bdi>{direction.sealed(name)}</bdi> }
