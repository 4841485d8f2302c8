// Asks for the booking system's list of travelers.
import widgets/dialog
import ../desk
import ../rules/name_list { Refusal }
import ../rules/policy { max_travelers }
import ./names { explain }

pub view PasteList(on.close) {
  var text = ""
  var refusal: Refusal? = none

  fn submit() {
    names = name_list.read(@text) catch reason {
      @refusal = reason
      return
    }

    on.close()
    desk.replace_travelers(names)
  }

  <dialog.Dialog aria-labelledby="paste-heading" on.close={on.close()}>
    <form on.submit={submit()}>
      <h2 id="paste-heading">"Paste the booking’s list"</h2>
      <label>
        "List of travelers"
        <textarea
          autofocus
          autocomplete="off"
          spellcheck="false"
          placeholder="1.SMITH/JOHN MR 2.SMITH/TOM MSTR(CHD)"
          value={@text}
          on.input={(@text, @refusal) = (value, none)}
        ></textarea>
      </label>
      if @refusal is some(refusal) {
        <p class="danger" role="alert">
          "{reason_for(refusal)} The travelers are left as they were."
        </p>
      } else {
        <p class="muted">"The numbers and anything in round brackets are dropped."</p>
      }
      <footer>
        <button type="button" on.click={on.close()}>"Cancel"</button>
        <button class="primary">"Replace the travelers"</button>
      </footer>
    </form>
  </dialog.Dialog>
}

fn reason_for(refusal: Refusal) -> Text {
  match refusal {
    :no_names => "There are no names in that list."
    :too_many(count) => "That list has {count} names, and a booking holds up to {max_travelers}."
    :unpaired_bracket => "That list has a round bracket without its pair."
    :unread(number, problem) =>
      "Name {number} can’t be read. {explain(problem) else "It has no letters."}"
  }
}
