// The questions that the line-up leaves open. Earlier answers stay in view, and can be changed.
import ../desk
import ../rules/comparison { Comparison }
import ../rules/interview { Explanation, Question, reasons_to_offer }
import ./names { NameFields }

fn prompt(question: Question, is_one_of_several: Bool) -> Text {
  match question {
    :printed_name => "Type the name as the passport prints it."
    :companion_name(other) => "Traveler {other.number}’s booked name can’t be read."
    :companion_birth_date(other) =>
      "Is traveler {other.number}, {other.label}, booked with this passport’s date of birth?"
    :earlier_changes if is_one_of_several => "Has this traveler’s name been changed before?"
    :earlier_changes => "Has the name on this booking been changed before?"
    :original_name => "What name was it first booked in?"
    :reason => "Is there a document that explains the different name?"
    :birth_date => "Is the date of birth the same on booking and passport?"
    :partner_flight => "Is any flight run by a partner airline?"
  }
}

pub view Questions() {
  live open = if desk.chosen.ruling() is none { desk.interview?.asked.last() } else { none }

  <section class="panel" aria-labelledby="questions-heading">
    <header>
      <h2 id="questions-heading">
        "Questions" if desk.has_several { " for traveler {desk.chosen.number}" }
      </h2>
    </header>
    <ol class="questions">
      for question in desk.questions key question {
        <li aria-current={if @open == question { "step" } else { none }}>
          <fieldset>
            <legend>{prompt(question, desk.has_several)}</legend>
            <Reply question={question} counted={desk.interview?.from_original}/>
          </fieldset>
        </li>
      }
    </ol>
  </section>
}

view Reply(question: Question, counted: Comparison?) {
  live original_hint: Str = if desk.form.lock == :whole_history {
    "It’s carried over from the last call."
  } else {
    "Take it from the booking’s history, and not from the caller."
  }

  fn answer_earlier_changes(was_changed: Bool) {
    desk.enter(:was_changed(was_changed))
    if was_changed { Window.focus("original") }
  }

  match question {
    :printed_name => <p class="why" role="alert">
      "A pasted line can only confirm a name, since it may not spell it as it’s printed. Replace it with the name printed beside the photo."
    </p>
    :companion_name(_) => <p class="why" role="alert">
      "This passport has to be checked against every name on the booking, so there’s no outcome until that one is put right."
    </p>
    :companion_birth_date(other) => <YesOrNo
      yes="Yes"
      no="No"
      answer={desk.party.clashes.get((desk.chosen.id, other.id)) else none}
      on.answer={desk.answer_clash(other.id, value)}
    />
    :earlier_changes => <YesOrNo
      yes="Changed before"
      no="Never changed"
      answer={desk.form.was_changed}
      is_locked={desk.form.lock is :was_changed | :whole_history}
      on.answer={answer_earlier_changes(value)}
    />
    :original_name => <NameFields
      id="original"
      owner="Original"
      typed={desk.form.original}
      reading={desk.form.original.as_booking()}
      hint={@original_hint}
      is_locked={desk.form.lock == :whole_history}
      on.edit={desk.enter(:original(value))}
    />
    :reason => if counted is some(comparison) { <Reasons counted={comparison}/> }
    :birth_date => <YesOrNo
      yes="Same date"
      no="Different date"
      answer={desk.form.has_same_birth_date}
      on.answer={desk.enter(:same_birth_date(value))}
    />
    :partner_flight => <YesOrNo
      yes="Has a partner flight"
      no="Only our flights"
      answer={desk.party.has_partner_flight}
      on.answer={desk.answer_partner_flight(value)}
    />
  }
}

// Once it's locked, the other answer can't be chosen.
view YesOrNo(yes: Str, no: Str, answer: Bool?, is_locked: Bool = false, on.answer: Bool) {
  <div class="choices">
    for (label, choice) in [(yes, true), (no, false)] key choice {
      <button
        aria-pressed={answer == choice}
        disabled={is_locked and answer != choice}
        on.click={on.answer(choice)}
      >
        {label}
      </button>
    }
  </div>
}

view Reasons(counted: Comparison) {
  <div class="choices">
    for reason in reasons_to_offer(counted) {
      <Choice label={reason.label} explanation={:documented(reason)}/>
    }
    <Choice label="No document" explanation={:undocumented}/>
  </div>
}

view Choice(label: Str, explanation: Explanation) {
  <button
    aria-pressed={desk.form.explanation == explanation}
    on.click={desk.enter(:explanation(explanation))}
  >
    {label}
  </button>
}
