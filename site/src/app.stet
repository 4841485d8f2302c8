// A call center's guide to a booking whose name doesn't match the passport.
import icons { Icon }
import ./desk
import ./views/lineup { Lineup }
import ./views/names { Names }

view Page() {
  task focus_first_field { Window.focus("booked") }

  <div class="desk">
    <header class="top">
      <h1><Icon name={icons.spell_check}/>"Fix the Name on a Booking"</h1>
    </header>
    <main>
      <Names/>
      if desk.interview is some(interview) {
        <div class="lineups">
          <Lineup
            id="now"
            title="Line-up"
            source="Booking"
            comparison={interview.now}
            is_counted={true}
          />
        </div>
      }
    </main>
  </div>
}
