// The dialog for jumping to a port by typing part of its name.
import extra/fuzzy
import extra/term_ui as ui
import extra/tui { Style }
import ./name_label

// What has been typed, and the match that the arrows have chosen. Until they do, it's the best one.
pub data Search { typed: Text = "", chosen: Text? = none }

pub type Outcome = searching | canceled | found(Text)

pub fn dialog(edit search: Search, names: [Text]) -> Outcome {
  var outcome = Outcome.searching
  ui.dialog("jump", "Jump to a port", () => {
    is_entered = ui.text_input("name", edit search.typed, placeholder: "part of its name")
    if ui.has_changed("typed", search.typed) { search.chosen = none }

    matches = best_matches(search.typed, names)
    if matches.is_empty() {
      ui.label("No port matches.", style: Style { color: :yellow })
    } else {
      was = matches.find_where(index => search.chosen == names[index]) else 0
      row = ui.list("matches", matches.size, was, takes_focus: false, height: :fixed(8), at => {
        name_label.show(names[matches[at]])
      })

      if row != was { search.chosen = names[matches[row]] }
      if is_entered { outcome = :found(names[matches[row]]) }
    }

    if ui.is_pressed(:escape, help: "cancel") { outcome = :canceled }
    ui.key_help()
  })

  outcome
}

// Returns the indexes of the names that match, with the best first.
fn best_matches(typed: Str, names: [Text]) -> List<Size> {
  matches = fuzzy.query(typed).best_match_indexes(names, names.size)

  // A fuzzy search can't tell eth0 from ETH0, so the very name that was typed goes first.
  matches.sorted_by(index => names[index] != typed)
}
