// The form that hangs the anvil's shoe under a name.
import ../forge/workshop
import ../rooms
import ../rules/rack { Refusal, longest_name, most_shoes }
import ./collection

fn explain(refusal: Refusal) -> Text {
  match refusal {
    :already_hung(name) => "This shape already hangs as “{name}”."
    :full => "The rack holds {most_shoes} shoes. Remove one to make room."
    :no_name => "Give it a name."
    :long_name => "A name can have {longest_name} characters at most."
    :name_taken(name) => "Another shoe is called “{name}”."
    :gone => "This shoe has been removed in another tab."
  }
}

pub view HangForm() {
  var name = ""
  var refusal: Refusal? = none

  // A refusal is about the shoe and the rack as they were.
  task forget_refusal {
    restart on workshop.shoe.bar

    @refusal = none
  }

  fn hang() {
    @refusal = none
    collection.hang(copy @name, copy workshop.shoe) catch reason {
      @refusal = reason
      return
    }

    @name = ""
  }

  <form class="panel" aria-label="Keep this shoe" on.submit={hang()}>
    <div class="entry">
      <NameField name={edit @name} refusal={edit @refusal} placeholder="Name this shoe"/>
      <button>"Hang it"</button>
    </div>
    <div role="status">
      if @refusal is none and collection.hanging.find(workshop.shoe.bar) is some(hung) {
        <p class="hint">
          "It hangs as “{hung.name}”. "
          <button type="button" class="link" on.click={rooms.enter(:rack)}>"See the rack"</button>
        </p>
      } else if @refusal is none {
        <p class="hint">"Hang it on the rack to keep it, with aims of its own."</p>
      }
      <Reason refusal={@refusal}/>
    </div>
  </form>
}

view NameField(edit name: Text, edit refusal: Refusal?, ...input) {
  <input
    aria-label="Name"
    aria-describedby="name-refusal"
    autocomplete="off"
    value={edit @name}
    on.input={@refusal = none}
    ...
  />
}

view Reason(refusal: Refusal?) {
  if refusal is some(reason) { <p id="name-refusal" class="refusal">{explain(reason)}</p> }
}
