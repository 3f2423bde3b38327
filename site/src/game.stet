// The puzzle that's being played.
import ./setter { compose }

pub live puzzle = Frozen.of(compose(:sunday, 1))
