// What the settings' declarations of tags and of editions have in common.

// A label, a title or a heading that the writers gave. `line` is in the settings, and begins with
// `line_tag`, such as "title".
pub data Wording { line: Int, line_tag: Text, text: Text }

// A mistake on one line of the settings.
pub data BadDeclaration { message: Text }

pub fn refuse(message: Str) -> never { fail BadDeclaration { message } }
