// The sample policy in full, drawn from the same numbers that the rules use.
import icons { Icon }
import widgets/dialog
import ../rules/name { fillers, suffixes, titles, word_titles }
import ../rules/policy { Charge, Reason, letter_limit, line_room, max_travelers, surname_room }

pub view Policy(on.close) {
  <dialog.Sheet side={:right} aria-label="Sample policy" on.close={on.close()}>
    <article class="policy">
      <header>
        <h2>"Sample policy"</h2>
        <button class="icon ghost" aria-label="Close" on.click={on.close()}>
          <Icon name={icons.x}/>
        </button>
      </header>
      <p class="muted">"This is made up for the guide, and is no real airline’s."</p>
      <Formatting/>
      <Corrections/>
      <h3 data-verdict="stranger">"Another traveler"</h3>
      <p>
        "A larger change with no document needs a new booking. So does any change of letters, or initials that are joined or run together, along with a different date of birth."
      </p>
      <SeveralTravelers/>
      <h3>"Fees"</h3>
      <ul class="list fees">
        <li><span>"Formatting, or undoing our own change"</span>" "<b>"Free"</b></li>
        <li><span>"First spelling correction"</span>" "<b>"Free"</b></li>
        for charge in Charge.all {
          <li><span>{charge.label}</span>" "<b>"${charge.dollars}"</b></li>
        }
      </ul>
      <p>
        "Each traveler pays their own fee, but the reissue is charged once for the whole booking, if any of them would pay it alone. New fares are apart from the total."
      </p>
      <Shares/>
    </article>
  </dialog.Sheet>
}

view Formatting() {
  <h3 data-verdict="formatting">"Formatting is never counted"</h3>
  <ul>
    <li>"Names that are swapped, or split between the fields in another place."</li>
    <li>
      "The last word of either field, moved to the end of the other. The last part of a hyphenated surname may move as a last word may. A suffix or surname that only one side has is counted."
    </li>
    <li>"Spaces, hyphens, apostrophes and accents. Ü may be U or UE."</li>
    <li class="titles">
      "These titles, even when joined to the given names: " <b>{titles.join(", ")}</b>
      ". Letters joined to the front of the passport’s surname are always counted."
    </li>
    <li class="titles">
      "These titles and passenger marks, as separate words on the booking that the passport lacks: "
      <b>{word_titles.join(", ")}</b>
      ". In a passport they’re part of the name. Any other title is counted."
    </li>
    <li>
      "The end of a name that didn’t fit. The system keeps {line_room} letters in all, and up to {surname_room} of the surname."
    </li>
    <li class="suffixes">
      "A middle name that’s left out, or written as a separate initial. These are suffixes, and not middle names: "
      <b>{suffixes.join(", ")}</b> "."
    </li>
    <li>
      "One letter joined to the first name, if it’s the initial of the passport’s next given name. PAULA may not be Paul Anthony, so the date of birth has to match."
    </li>
    <li>
      "Two or more letters, as one word after the first name or joined to it, if they’re the initials of the passport’s next given names, in order. The date of birth has to match for these too. A title is still read as a title."
    </li>
    <li class="fillers">
      "A single name written twice, or one of these fillers beside it: "
      <b>{fillers.join(", ")}</b>
      ". At the end of a full line, the start of a filler is treated as the whole filler would be. NA is a name, as in Li Na."
    </li>
  </ul>
}

view Corrections() {
  <h3 data-verdict="correction">"Corrections are counted from the original"</h3>
  <p>
    "Up to {letter_limit} letters may differ from the name first booked, if each field keeps at least as many letters as it changes, and the booking has at least half of the passport’s first name and half of its surname. Two neighbors in the wrong order count as one, accent or not. Enter whichever spelling of an accent gives the lower count."
  </p>
  <p>
    "A passport’s machine-readable line can only confirm a name, since it may respell an accent, cut a long name short or be misread. If any letter is counted against a pasted line, there’s no outcome and no fee until the name is typed as the passport prints it."
  </p>
  <p>
    "Before names are put in other fields, or anything but middle names is taken as cut off, ask whether the booking has been changed before. If it has, look up the original. Names are then only moved after a check against it. The same check is made if a booking that was only corrected now matches a name that’s too far from its original. Neither has a fee, but either may need a document."
  </p>
  <p>
    "Once the history has been answered, that answer and the original stay on the page and can be edited, whatever the outcome, until the booked name is edited."
  </p>
  <p>
    "After “Next call on this booking”, the booked name and its history can’t be edited, so the count can’t start again. That goes for every traveler, though a history that wasn’t known is still asked for. Nobody can be added, removed or pasted over."
  </p>
  <p>
    "Once a name has been changed for a passport, the next call leaves it alone for that passport, with no document and no fee."
  </p>
  <p>"Every correction needs the passport’s photo page, even one that undoes an earlier change."</p>
  <p>"A larger change needs a document that shows the name first booked."</p>
  <ul>
    for reason in Reason.all {
      <li>
        {reason.document} if reason.needs_first_name {
          ", if the first name is at most misspelled, whatever became of the middle names"
        } "."
      </li>
    }
  </ul>
}

view SeveralTravelers() {
  <h3>"Several travelers"</h3>
  <p>
    "A booking holds up to {max_travelers} travelers. Each has their own passport, history, count from the original, document and date of birth. The partner question is answered once for everybody."
  </p>
  <p>
    <b>"One passport, one seat."</b>
    " Once a name can’t be left alone, its passport is checked against every other traveler’s booked name and passport. Wherever no letter is counted, ask whether that traveler is booked with this passport’s date of birth. If so, the passport is already on the booking, and nothing is changed, charged or offered."
  </p>
  <p>"While any booked name can’t be read, the only outcome is that no change is needed."</p>
}

view Shares() {
  <h3>"Shares"</h3>
  <p>
    "Once a booking of several has a total, each traveler with an outcome has a share of it. That’s their own fee, plus their part of the reissue if it’s charged. New fares are apart from the shares."
  </p>
  <p>
    "The reissue is divided evenly, in whole dollars, among the travelers whose names are changed on this call. Any dollars left over go one each to the earliest listed of them. A name that’s only changed for its formatting, or to undo our own change, stays free and takes no part of the reissue."
  </p>
}
