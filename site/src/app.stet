// A call center's guide to a booking whose name doesn't match the passport.
import icons { Icon }
import widgets/tabs
import widgets/toasts
import ./desk
import ./rules/interview { Interview }
import ./rules/party { Party }
import ./views/lineup { Lineup }
import ./views/names { Names }
import ./views/outcome { Outcome }
import ./views/policy { Policy }
import ./views/questions { Questions }
import ./views/readback { Readback }
import ./views/summary { Summary }
import ./views/travelers { Travelers }
import ./views/welcome { Introduction, Samples }

view Page() {
  var is_policy_open = false

  task focus_first_field { Window.focus("booked") }

  <div class="desk">
    <header class="top">
      <h1><Icon name={icons.spell_check}/>"Fix the Name on a Booking"</h1>
      <button on.click={@is_policy_open = true}><Icon name={icons.book_open}/>"Policy"</button>
      <button class="new-call" on.click={desk.start(Party.blank(), "booked")}>
        <Icon name={icons.phone}/>"New call"
      </button>
    </header>
    <main id="call" tabindex="-1">
      <Travelers/>
      <tabs.Panel id="travelers"><Chosen key={desk.chosen.id}/></tabs.Panel>
      if desk.has_several { <Summary/> }
    </main>
    if @is_policy_open { <Policy on.close={@is_policy_open = false}/> }
    <toasts.ToastList/>
    <p class="sr-only" role="status">{desk.advice?.headline else ""}</p>
  </div>
}

// The chosen traveler's own names and interview.
view Chosen() {
  live is_alone = desk.travelers.size == 1

  <div class="interview">
    <Names/>
    if desk.interview is some(interview) {
      <Lineups interview={interview}/>
    } else if @is_alone {
      <Samples/>
    }
    if not desk.questions.is_empty() or desk.advice is not none {
      <div class="guide">
        if not desk.questions.is_empty() { <Questions/> }
        if desk.advice is some(advice) {
          <Outcome advice={advice}/>
        }
      </div>
    } else if @is_alone {
      <Introduction/>
    } else {
      <p class="panel guide prompt">
        "To check traveler {desk.chosen.number}, type both the name on the booking and the name in the passport."
      </p>
    }
    if desk.advice is some(advice) and not advice.readback.is_empty() {
      <Readback passages={advice.readback}/>
    }
  </div>
}

view Lineups(interview: Interview) {
  // A booking that's left alone may be far from its original, as it is after a marriage.
  live is_original_counted =
    interview.asked.has(:original_name) and interview.ruling?.remedy is not some(:leave)
  live earlier = if @is_original_counted { interview.from_original } else { none }

  <div class="lineups">
    if @earlier is some(comparison) {
      <Lineup
        id="from-original"
        title="Counted from the original booking"
        source="Original"
        comparison={comparison}
        is_counted={true}
      />
    }
    <Lineup
      id="now"
      title={if @earlier is none { "Line-up" } else { "The booking as it stands" }}
      source="Booking"
      comparison={interview.now}
      is_counted={@earlier is none}
    />
  </div>
}
