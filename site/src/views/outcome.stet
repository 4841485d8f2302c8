// The remedy, the proof to collect and the fee.
import icons { Icon }
import ../rules/advice { Advice }

pub view Outcome(advice: Advice) {
  <section class="panel outcome" data-verdict={advice.verdict} aria-label="Outcome">
    <div class="banner">
      <Icon
        name={match advice.verdict {
          :formatting => icons.circle_check
          :correction => icons.pencil_line
          :stranger => icons.user_x
        }}
      />
      <div>
        <p class="verdict">{advice.verdict.label}</p>
        <h2>{advice.headline}</h2>
      </div>
    </div>
    <p class="instruction">{advice.instruction}</p>
    <p class="line">{advice.line}</p>
    for note in advice.notes { <p class="note">{note}</p> }
    <dl>
      <dt>"Proof"</dt>
      <dd class="proof">
        for document in advice.proof { <p>{document}</p> }
        if advice.proof.is_empty() { <p>"None"</p> }
      </dd>
      <dt>"Fee"</dt>
      <dd>
        <p class="fee">{advice.fee}</p>
        for charge in advice.charges { <p class="charge">"{charge.label}, ${charge.dollars}"</p> }
      </dd>
      <dt>"Say"</dt>
      <dd class="script">"“{advice.script}”"</dd>
    </dl>
  </section>
}
