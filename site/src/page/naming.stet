// The dialog that asks for a design's name.
import widgets/dialog
import ../rules/designs { BadName, Design, longest_name }
import ./board
import ./shelf

pub type Naming = keep_present | rename(Design)

fn reason(refusal: BadName) -> Text {
  match refusal {
    :blank => "A name can't be blank."
    :too_long => "A name can have at most {longest_name} characters."
    :taken(owner) => "That name is taken by {owner}."
  }
}

pub view NameDialog(naming: Naming, on.close) {
  var name: Text = if naming is :rename(design) { design.name } else { "" }
  var refusal: BadName? = none
  live title: Text = if naming is :rename(design) {
    "Rename {design.name}"
  } else {
    "Keep the present tower"
  }

  fn save() {
    match naming {
      :keep_present => shelf.keep(@name, board.layout)
      :rename(design) => shelf.rename(design, @name)
    } catch objection {
      @refusal = objection
      return
    }

    on.close()
  }

  <dialog.Dialog class="naming" aria-label={@title} on.close={on.close()}>
    <h2>{@title}</h2>
    <form on.submit={save()}>
      <label>
        "Name"
        <input
          autofocus
          autocomplete="off"
          aria-invalid={@refusal is not none}
          value={edit @name}
          on.input={@refusal = none}
        />
      </label>
      if @refusal is some(refusal) { <p class="caution" role="alert">{reason(refusal)}</p> }
      <footer>
        <button type="button" on.click={on.close()}>"Cancel"</button>
        <button class="primary">"Save"</button>
      </footer>
    </form>
  </dialog.Dialog>
}
