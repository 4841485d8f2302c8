// The remedy, the proof to collect and the fee.
import icons { Icon }
import ../desk
import ../rules/advice { Advice }
import ../rules/party { is_settled, offers_next_call }

pub view Outcome(advice: Advice) {
  <section class="panel outcome" data-verdict={advice.verdict} aria-label="Outcome">
    <div class="banner">
      <Icon
        name={match advice.verdict {
          :formatting => icons.circle_check
          :correction => icons.pencil_line
          :stranger => icons.user_x
        }}
      />
      <div>
        <p class="verdict">{advice.verdict.label}</p>
        <h2>{advice.headline}</h2>
      </div>
    </div>
    <p class="instruction">{advice.instruction}</p>
    if advice.line is some(line) { <p class="line">{line}</p> }
    for note in advice.notes { <p class="note">{note}</p> }
    <dl>
      <dt>"Proof"</dt>
      <dd class="proof">
        for document in advice.proof { <p>{document}</p> }
        if advice.proof.is_empty() { <p>"None"</p> }
      </dd>
      <dt>"Fee"</dt>
      <dd>
        <p class="fee">{advice.fee}</p>
        for charge in advice.charges { <p class="charge">"{charge.label}, ${charge.dollars}"</p> }
      </dd>
      <dt>"Say"</dt>
      <dd class="script">"“{advice.script}”"</dd>
    </dl>
    if not desk.has_several {
      <Closing/>
    } else if desk.chosen.number < desk.travelers.size {
      <footer>
        <button on.click={desk.choose_next()}>
          <Icon name={icons.arrow_right}/>"Next traveler"
        </button>
      </footer>
    }
  </section>
}

// The buttons that end a call.
pub view Closing() {
  <footer>
    <button disabled={not is_settled(desk.travelers)} on.click={desk.copy_note()}>
      <Icon name={icons.clipboard_copy}/>"Copy call note"
    </button>
    if offers_next_call(desk.travelers) {
      <button class="ghost" on.click={desk.take_next_call_on_booking()}>
        <Icon name={icons.phone_incoming}/>"Next call on this booking"
      </button>
    }
  </footer>
}
