// The state of the interface, and what the trainee can do to it.
import ./preferences { Field, Preferences }

pub type App { pub preferences: Preferences = Preferences {}, pub field: Field = :accuracy }

pub fn App.new() -> App { App {} }
