// What the settings' declarations of tags and of editions have in common.

// A mistake on one line of the settings.
pub data BadDeclaration { message: Text }

pub fn refuse(message: Str) -> never { fail BadDeclaration { message } }
