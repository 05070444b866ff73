// The detail of an entry in the history, which is saved as plain text.

// What's said about an edit, which is nothing unless it changed the name.
pub fn of_renaming(old_name: Str, new_name: Str) -> Text {
  if old_name == new_name { "" } else { "It was called {old_name}." }
}
