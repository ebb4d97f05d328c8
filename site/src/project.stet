// The film that's being edited.
import ./sample

pub var film = sample.harrow_and_sons()
