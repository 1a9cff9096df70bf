// Choosing who owns a clause.
import avatar { Avatar }
import ../desk

// The number keys pick these owners.
pub const most_shortcuts = 9

// A second press takes the clause away again.
pub fn toggle_owner(index: Size, name: Str) {
  desk.assign(index, if desk.bid?.review.marks[index].owner == name { "" } else { name })
}

// A button for each person who owns something already, and a field for someone new.
pub view OwnerPicker(index: Size, owner: Str) {
  var typed = ""

  fn add_owner() {
    if not @typed.is_blank() { desk.assign(index, @typed) }
    @typed = ""
  }

  <div class="owners" role="group" aria-label="Owner">
    <span class="muted">"Owner"</span>
    for position, name in desk.team key name {
      <button
        aria-label={name}
        aria-pressed={name == owner}
        data-tip={if position < most_shortcuts { "Press {position + 1}" }}
        on.click={toggle_owner(index, name)}
      >
        <Avatar name={name}/>
        {name}
      </button>
    }
    // Leaving the field counts as Enter, so a name isn't lost if she goes straight to a verdict.
    <input
      id="new-owner"
      aria-label="New owner"
      placeholder="Add a name"
      autocomplete="off"
      value={edit @typed}
      on.blur={add_owner()}
      on.keydown.enter={
        add_owner()
        Window.focus("work")
      }
      on.keydown.escape={
        @typed = ""
        Window.focus("work")
      }
    />
  </div>
}
