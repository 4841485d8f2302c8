// What the page shows until it has two names to compare.
import ../desk
import ../rules/advice { Verdict }
import ../rules/policy { letter_limit }
import ../rules/samples { Sample }

pub view Introduction() {
  <section class="panel introduction">
    <h2>"“The name on my booking is wrong.”"</h2>
    <p>
      "Type both versions. The page lines them up, sets aside what the booking system did, and asks only about what’s left. Every call ends in one of three ways."
    </p>
    <dl>
      for verdict in Verdict.all {
        <div data-verdict={verdict}><dt>{verdict.label}</dt><dd>{meaning(verdict)}</dd></div>
      }
    </dl>
  </section>
}

fn meaning(verdict: Verdict) -> Text {
  match verdict {
    :formatting =>
      "Swapped fields, joined surnames, dropped accents, titles or a name cut short. Never a fee."
    :correction => "Up to {letter_limit} letters from the name first booked, or a new name with a document to explain it."
    :stranger => "Anything else needs a booking of its own, however small the steps that led to it."
  }
}

pub view Samples() {
  <section class="panel samples" aria-labelledby="samples-heading">
    <header><h2 id="samples-heading">"Nobody on the line? Try a sample call"</h2></header>
    <ul>
      for sample in Sample.all {
        <li>
          <button
            class="plain"
            aria-label={sample.complaint}
            on.click={desk.start(sample.party(), "call")}
          >
            <q>{sample.complaint}</q>
            <span class="booked">{first_of(sample.booked)}</span>
            <span class="printed">{in_order(sample.passport.cut(';').0)}</span>
          </button>
        </li>
      }
    </ul>
  </section>
}

fn first_of(names: Str) -> Text {
  (first, rest) = names.cut(';')
  others = rest else return first
  "{first} and {others.split(';').list().size} more"
}

fn in_order(line: Str) -> Text {
  (surname, given) = line.cut('/')
  "{given else ""} {surname}".trim()
}
