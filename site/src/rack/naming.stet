// The forms that name a shoe, as it's hung or afterward.
import widgets/dialog
import ../forge/workshop
import ../pit/aims
import ../rooms
import ../rules/rack { Hung, Refusal, longest_name, most_shoes }
import ./collection

fn explain(refusal: Refusal) -> Text {
  match refusal {
    :already_hung(name) => "This shape already hangs as “{name}”."
    :full => "The rack holds {most_shoes} shoes. Remove one to make room."
    :no_name => "Give it a name."
    :long_name => "A name can have {longest_name} characters at most."
    :name_taken(name) => "Another shoe is called “{name}”."
    :gone => "This shoe has been removed in another tab."
  }
}

// This outlasts a visit to the rack, as when room has to be made there.
var new_name = ""

pub view HangForm() {
  var refusal: Refusal? = none

  task forget_refusal {
    restart on workshop.shoe.bar

    @refusal = none
  }

  fn hang() {
    @refusal = none
    collection.hang(copy @new_name, copy workshop.shoe, aims.newest_shared()) catch reason {
      @refusal = reason
      return
    }

    @new_name = ""
  }

  <form class="panel" aria-label="Keep this shoe" on.submit={hang()}>
    <div class="entry">
      <NameField name={edit @new_name} refusal={edit @refusal} placeholder="Name this shoe"/>
      <button>"Hang it"</button>
    </div>
    <div role="status">
      if @refusal is none and collection.hanging.find(workshop.shoe.bar) is some(hung) {
        <p class="hint">
          "It hangs as “{hung.name}”. "
          <button type="button" class="link" on.click={rooms.enter(:rack)}>"See the rack"</button>
        </p>
      } else if @refusal is none {
        <p class="hint">"Hang it on the rack to keep it, with aims of its own."</p>
      }
      <Reason refusal={@refusal}/>
    </div>
  </form>
}

var renaming: Hung? = none

pub fn ask_for_name(hung: Hung) { @renaming = hung }

pub view RenameDialog() {
  if @renaming is some(hung) {
    <dialog.Dialog aria-label="Rename a shoe" on.close={@renaming = none}>
      <RenameForm hung={hung}/>
    </dialog.Dialog>
  }
}

view RenameForm(hung: Hung) {
  var name = copy hung.name
  var refusal: Refusal? = none

  fn rename() {
    collection.rename(copy hung.bar, copy @name) catch reason {
      @refusal = reason
      return
    }

    @renaming = none
  }

  <form class="renaming" on.submit={rename()}>
    <h2>"Rename “{hung.name}”"</h2>
    <NameField name={edit @name} refusal={edit @refusal}/>
    <div role="status"><Reason refusal={@refusal}/></div>
    <div class="pair">
      <button type="button" on.click={@renaming = none}>"Cancel"</button>
      <button class="primary">"Rename"</button>
    </div>
  </form>
}

view NameField(edit name: Text, edit refusal: Refusal?, ...input) {
  <input
    aria-label="Name"
    aria-describedby="name-refusal"
    autocomplete="off"
    value={edit @name}
    on.input={@refusal = none}
    ...
  />
}

view Reason(refusal: Refusal?) {
  if refusal is some(reason) { <p id="name-refusal" class="refusal">{explain(reason)}</p> }
}
