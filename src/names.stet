// The rule for the name of a machine, a job or a part.

fn is_name(text: Str) -> Bool {
  not text.is_blank() and text.char_count() <= 100 and not text.bytes.has(0)
}

// These differ only in what a caller is told. A MachineName that breaks it just "isn't valid".
pub type Name = Text where is_name(it), "must have 1 to 100 characters, and no NUL"
pub type MachineName = Text where is_name(it)
