// People pick plans and features by name, so two of a kind mustn't look alike.
import calls
import unicode

// Refuses `name` for the row `id` if another has it. `rows` has each row's id and name.
pub fn check_unused(name: Str, id: Str, rows: [(Text, Text)]) {
  for (other_id, other_name) in rows {
    if other_id != id and unicode.name_key(other_name) == unicode.name_key(name) {
      fail calls.invalid("There's already one called {other_name}.", field: "name")
    }
  }
}

// What the history says about an edit, which is nothing unless it changed the name.
pub fn change_from(old_name: Str, new_name: Str) -> Text {
  if old_name == new_name { "" } else { "It was called {old_name}." }
}
