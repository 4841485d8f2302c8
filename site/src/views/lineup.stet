// Draws a booked name above a passport's, letter by letter.
import icons { Icon }
import ../rules/columns { Column, columns_of, ends_early, findings }
import ../rules/comparison { Comparison, Edit }
import ../rules/pairing { Pairing }
import ../rules/policy { letter_limit }

// `source` names the upper row. Only one line-up's count is the one that the policy goes by.
pub view Lineup(id: HtmlName, title: Str, source: Str, comparison: Comparison, is_counted: Bool) {
  <section id={id} class="panel lineup" aria-label={title}>
    <header>
      <h2>{title}</h2>
      if is_counted { <Meter comparison={comparison}/> }
    </header>
    <div class="fields">
      for pairing in comparison.pairings() key pairing.slot {
        if pairing.steps.is_empty() { continue }
        <Tiles pairing={pairing} source={source} is_crossed={comparison.layout == :swapped}/>
      }
    </div>
    <Findings comparison={comparison}/>
  </section>
}

view Meter(comparison: Comparison) {
  live changes = comparison.changes()

  <p class="meter" class.over={not comparison.is_small()}>
    <span class="pips" aria-hidden="true">
      for pip in 0..letter_limit { <i class.used={pip < @changes}></i> }
    </span>
    <strong>"{@changes.with_noun("letter", "letters")} changed"</strong>
    <span class="muted">"limit {letter_limit}"</span>
  </p>
}

view Tiles(pairing: Pairing, source: Str, is_crossed: Bool) {
  live other = if pairing.slot == :surname { "given names" } else { "surname" }

  <figure class="field">
    <figcaption>
      {pairing.slot.label}
      if is_crossed {
        <span class="crossed">
          <Icon name={icons.arrow_left_right}/>"holds the passport’s {@other}"
        </span>
      }
    </figcaption>
    // The findings below say in words what the tiles show.
    <div class="tiles" aria-hidden="true">
      <div class="legend"><span>{source}</span><span>"Passport"</span></div>
      <div class="letters">
        for at, column in columns_of(pairing) key at { <Tile column={column}/> }
      </div>
    </div>
  </figure>
}

view Tile(column: Column) {
  <div class="column" data-mark={column.mark}>
    <span class="above">{column.booked}</span>
    <span class="below">{column.passport}</span>
    if column.mark.caption != "" { <small>{column.mark.caption}</small> }
  </div>
}

view Findings(comparison: Comparison) {
  live formatting = findings(comparison)

  <ul class="findings">
    for finding in @formatting {
      <Remark heading={finding.heading} detail={finding.detail}/>
    }
    if comparison.changes() > 0 {
      <Remark heading="Spelling" detail={spelling(comparison)} is_counted={true}/>
    } else if @formatting.is_empty() {
      <Remark heading="Same name" detail="Letter for letter"/>
    }
    if comparison.pairings().any(ends_early) {
      <Remark heading="Not cut off" detail="The system had room for the ending" is_counted={true}/>
    }
  </ul>
}

view Remark(heading: Str, detail: Str, is_counted: Bool = false) {
  <li class={if is_counted { "spelling" } else { "formatting" }}>
    <Icon name={if is_counted { icons.pencil } else { icons.check }}/>
    <b>{heading}</b>" "<span>{detail}</span>
  </li>
}

fn spelling(comparison: Comparison) -> Text {
  if comparison.changes() > letter_limit { return "Too many letters differ for a misspelling" }
  if not comparison.is_small() { return "Too little of the name is left for a misspelling" }
  comparison.edits().map(describe).join(" · ")
}

fn describe(change: Edit) -> Text {
  if change.booked.is_empty() { return "Add {change.passport}" }
  if change.passport.is_empty() { return "Remove {change.booked}" }
  "Change {change.booked} to {change.passport}"
}
