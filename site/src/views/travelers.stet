// The numbered list of everybody on the booking, and the buttons that change it.
import icons { Icon }
import widgets/tabs
import ../desk
import ../rules/advice { standing, verdict_for }
import ../rules/party { Traveler }
import ./paste { PasteList }

pub view Travelers() {
  var is_pasting = false

  <section class="panel travelers" aria-labelledby="travelers-heading">
    <header>
      <h2 id="travelers-heading">"Travelers"</h2>
      <div class="changes">
        <button disabled={desk.party.is_locked()} on.click={@is_pasting = true}>
          <Icon name={icons.clipboard_paste}/>"Paste a list"
        </button>
        <button disabled={not desk.party.can_add()} on.click={desk.add_traveler()}>
          <Icon name={icons.user_plus}/>"Add a traveler"
        </button>
        <button disabled={not desk.party.can_remove()} on.click={desk.remove_traveler()}>
          <Icon name={icons.user_minus}/>"Remove traveler {desk.chosen.number}"
        </button>
      </div>
    </header>
    <tabs.Tabs
      id="travelers"
      aria-label="Travelers"
      items={desk.party.forms.keys()}
      selected={desk.chosen.id}
      on.select={desk.choose(value)}
    >
      view label(id) {
        if desk.travelers.first_where(it => it.id == id) is some(traveler) {
          <Entry traveler={traveler}/>
        }
      }
    </tabs.Tabs>
    if @is_pasting { <PasteList on.close={@is_pasting = false}/> }
  </section>
}

view Entry(traveler: Traveler) {
  <span class="entry" data-verdict={verdict_for(traveler)} class.waiting={traveler.is_waiting()}>
    <span class="place">"{traveler.number}"</span>" "
    <span class="who">{traveler.form.label()}</span>" "
    <span class="standing">{standing(traveler)}</span>
  </span>
}
