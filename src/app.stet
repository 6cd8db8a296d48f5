// The state of the interface, and what the student can do to it. It knows nothing of the screen.
import ./study { Study }

pub data App { study: Frozen<Study>, row: Size = 0 }

pub fn App.new(take opened: Study) -> App { App { study: Frozen.of(opened) } }
