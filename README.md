# Fix the Name on a Booking

A guide for a call center agent whose caller says that the name on her booking is wrong. It decides whether the difference is **formatting**, a **correction** or **another traveler**, for each of up to nine travelers on the booking.

1. Type the name on the booking and the name in the passport, or pick a sample call. You can paste `SURNAME/GIVEN`, or the first machine-readable line of a passport. For a family, use **Add a traveler** or **Paste a list**, and choose each traveler in turn. The arrow keys move through the list.
2. The page lines the names up. Green letters are formatting, and underlined amber ones are counted.
3. Answer whatever it asks. It then gives the remedy, the proof to collect, the fee and a letter-by-letter readback. With several travelers, a summary gives the total and each one's share.
4. Copy the call note. **Next call on this booking** carries the original name forward, so you can watch small corrections add up. The booked names and their known histories are then locked. **New call** and the sample calls start afresh, and for ten seconds each call that's replaced has its own **Undo**, which names it and brings it back just as it was, locked or not.

Nothing is saved or sent, and the page changes no real booking. It's written in Stet, whose pages are experimental and have been tried mostly in Chromium.

    stet run --watch                    # serves it at http://127.0.0.1:8080
    stet prove --thorough               # proves the claims
    stet test --thorough --scripts      # runs the tests, five of them in Chromium
    stet release                        # writes the site to site/dist

## Limits

The policy is made up. The **Policy** button shows all of it, and its numbers are in site/src/rules/policy.stet.

These can let a booking reach someone else.

- **On a new call, the history is only as good as the agent's answer.** A wrong **Never changed** starts the count again. A wrong or half-typed original passes for a marriage, so a cut name is then left alone.
- **Formatting that isn't a move or a cut doesn't ask about earlier changes.** So once ANN has been corrected to JOANN, a new call leaves it to Jo Ann, who would have needed a document at first. That's caught after **Next call on this booking**. The same goes for a title, a middle name, and the words of a single name, which have no wrong field to be in.
- **A renamed booking is left alone for any name that it's a cut of.** On a new call, one that's more than a misspelling from its original is taken as renamed. A correction can look like that if the system then cuts the name again, as when FEATHERSTONEHAU/ALEXANDRA becomes FEATHERSTONEHAUGH/ALEXAND. So can two corrections that take MARY to MARY ANNE, if the passport then says Mary-Anne.
- **The end or the start of a given name can pass for a joined title,** with no question. KHAN/NASIR is left alone for Khan/Na, SMITH/ADAMS for Smith/Ada, and LORD/JOHN for the single name John.
- **The end of a full line can pass for a cut title or filler,** with no question. FEATHERSTONEHAUGH/ANDREAS is left alone for Andrea, since S may begin SIR. After a surname of 20 letters, NOLA may begin NOLASTNAME.
- **A booking of more than 24 letters is still taken as cut.** RODRIGUEZ HERNANDEZ/CHRISTIAN is left alone for Christiana, with no date of birth.
- **Dropping a short first word is a misspelling.** So SMITH/TOM ANN is corrected to Smith/Ann if the date of birth is the same. The page can't tell that from a title that it doesn't know, as in SGT JOHN. A filler can be a misspelling too, as WANG/FNU is of Wang/Fan.
- **A missing first name may borrow its letters from the middle name.** SMITH/MARGARET is a misspelling of Smith/Mia Margaret.
- **A pasted line has no hyphens.** So it confirms SMITH/MARY for Mary-Ann, as if Ann were a middle name.
- **A passport is only checked against the travelers on the page, and only where no letter is counted.** So Maria's passport can still correct SMITH/MARIO if she's left off the list, or is booked as SMYTH/MARIA with no passport typed.

These can charge a fair caller for formatting, turn her away or misname her.

- **A name with A/L has to be typed without it,** on the booking and in the passport. The slash is refused, or is taken to part the surname from the given names.
- **A single name that's written twice has to be the same both times.** SUKARNI/SUKARMI counts seven letters against Sukarni.
- **A slip that spells a title is taken for one.** WAHYUNI/SIR counts three letters against Sri, and VAN DR BERG/ANA four against van der Berg/Anna. Both need a document.
- **A title's word is dropped from the front of a passport's name.** The given names Sir Michael are entered as MICHAEL.
- **A title that's joined to the first name is counted if another word follows.** SMITH/JOHNMR JR is two letters from Smith/John Jr.
- **A joined title in front isn't recognized before a wrong letter.** MRSKATHERINE counts four letters against Catherine, and so needs a document, though MRS KATHERINE counts one. Otherwise DRAKE would be one letter from Jake, and REVATHI two from Cathy.
- **A cut has to leave four letters of a name.** The rest of the four are counted, so WOLFESCHLEGELSTEINHA/MRHU is two letters from Hubert. Otherwise any Hu… would fit.
- **Swapped fields need the certificate again after a marriage.** JANE/JONES, first booked as SMITH/JANE, is refused without it.
- **Initials that are run together have to come straight after the first name.** JOHN M DP is counted against John Michael David Paul.
- **Only Ä, Ö, Ü, Ø, Å and Đ have a second spelling, and only one field can have a filler.** SZUECS is a letter from Szűcs, and LNU/FNU SUKARNI three from Sukarni.
- **Where an accent's two spellings are as near, the one that's chosen may keep too few letters.** Rarely, a short name with several slips then needs a document that the plain letter wouldn't, though the count is the same.
- **A twin can be told that his passport is his sister's.** On SMITH/PAULA and SMYTH/PAUL, Smith/Paul Anthony fits both, so his surname can't be corrected.
- **Next call carries the whole name, though the system may cut it.** So after FEATHERSTONEHAUGH/ALEXANDRA is entered, Alexandria costs $25, where a new call on the cut name needs no change.
- **Undoing a change doesn't bring back a middle name.** SMITH/JON, first booked as SMITH/JOHN MICHAEL, is entered as SMITH/JOHN.

These let a second correction off its $25.

- **The first added a hyphenated part to the first name,** as when KIM/MIN is corrected for Min-Ji and then for Min-Jin.
- **It changes the same letter as the first did, in another place,** as when SMYTH/BRIAN is corrected for Smith/Bryan and then for Smith/Brian.

The rest are names that can be read in two ways.

- **A title could be the traveler's name.** LORD/JOHN is Mr. Lord, unless the passport has a single name. And LADY is also tried as a misspelling, so it's two letters from Leidy.
- **A dropped middle name may have been joined to the first name.** The page can't tell JANEMARIE for Jane from ALEXANDRA for Alex. Both are different first names, so a marriage isn't offered.
- **The fields may be swapped, with the first name misspelled and the surname new.** The page can't tell JAYNE/SMITH for Okafor/Jane from a Mr. Jayne, so a marriage isn't offered.
- **Only seven words are suffixes** after the passport's given names. They're JR, SR, JNR, SNR, II, III and IV, and any other word there is a middle name that may be left out.

In the summary, a word of more than 24 letters may break anywhere. Between a phone's width and about 1000 pixels, several long names can make its table scroll sideways, since they aren't split. On a phone of 360 pixels or less, the outcome may break a long name inside a word.

If **Undo** brings back a locked call while **Paste a list** is open, the page says that the travelers were replaced, but the list is thrown away.

Nine travelers with five-word names take about 0.1 s for each keystroke in Chromium on a desktop. Nine names made up to be slow, each with 78 letters in 38 words, take 13 s.

## The rules that it keeps

1. **Differences caused only by the booking system's formatting never incur a fee.** On a booking that was never changed, they only lead to a refusal over the date of birth. An earlier fix to the formatting doesn't use up the free first correction.
2. **Changed letters are counted from the original booking,** so repeated small corrections can't transfer it, even when each call reaches a different agent. On a new call, the page relies on the agent for the booking's history.
3. **A person with a single name can complete the interview.** Either field may be left empty.

On a booking of one, formatting raises no questions, with three exceptions. None has a fee, but in the last two, a passport that's too far from the original needs a document.

- A joined initial needs the date of birth.
- If names would be put in other fields, or anything but middle names is taken as cut off, the outcome waits to hear whether the booking has been changed before. If it has, it waits for the original too. Names are then only moved after a check against that, and a cut gets the next check.
- A booking that's known to have only been corrected is only left alone for a passport that's at most a misspelling of its original. Otherwise ALEX could be corrected to ALEXAND, fill the line, and pass for Alexandrina. **Next call on this booking** remembers whether the last change took a document. On a new call, a booking is taken as only corrected if it's at most a misspelling of its original, once it's read with the passport's hyphens.

**Once a name has been changed for a passport, the next call leaves it alone for that passport.** So JEAN PIERRE, first booked as JEAN, needs no second document for Jean-Pierre.

**A misspelling** is up to three letters. Each field has to keep as many letters as it changes, and the booking has to have at least half of the passport's first name and half of its surname. So neither SMITH/TOM MICHAEL nor SMITH/MR can become Ann's without a document.

**An accent in the passport never makes the count higher than the plain letter would.** Two swapped neighbors count as one, accent or not, so ZO is one letter from Öz. Whichever spelling of the accent gives the lower count is entered. If both are as near, either may be: MEULLER becomes MUELLER, and MLLER becomes MULLER.

**A word in the other field.** The last word of either field may have moved to the end of the other, as in SMITH/JOHN JR for Smith Jr./John. The names are put in the right fields, free. The last part of a hyphenated surname may move as a last word may, as in GARCIA/MARIA LOPEZ or GARCIA/LOPEZ MARIA for García-López/María. No other hyphen ends a word, and a suffix or surname that only one side has is counted.

**A joined initial.** One letter joined to the first name isn't counted if it's the initial of the passport's next given name, as in JOHNAMR for John Andrew. PAULA may be someone other than Paul Anthony, so any outcome that relies on this asks the date of birth, and a different date means another traveler. Two or more letters count as joined initials too, as one word after the first name or joined to it, if they're the initials of the next given names in order. So JOHN MD and JOHNMD match John Michael David, but JOHN DM doesn't. Nothing is asked if other formatting already explains the letters, as a title does in JOHNMR, or a cut on a full booking.

**Titles.** No list of titles is complete. Only those on the Policy sheet are recognized, and any other is counted as letters. One may be joined to the given names, a single name or the end of the line. Letters joined to the front of the passport's surname are always counted, so MRSMITH is two letters from Smith, and MASTERSON six from Son. CAPT, LORD, LADY, MME, MLLE, HERR, FRAU, SRA, SRTA, CHD and INF are titles only as separate words on the booking that the passport lacks. In a passport they're part of the name.

**Fillers** beside a single name are FNU, LNU, NFN, NLN, XXX, UNKNOWN, NOFIRSTNAME and NOLASTNAME. At the end of a full line, the start of a filler is treated as the whole filler would be, so MUHAMMAD RIZKY PUTRA/UNKNOW is left alone with no question. NA is a name, as in Li Na.

**A pasted passport line** can only confirm a name, since it may respell an accent, cut the name at 39 characters or be misread. If any letter is counted against it, there's no outcome and no fee until the agent types the name as the passport prints it. That includes letters from the original, unless the booking is left alone without counting them. Otherwise it works like the typed name. The page knows such a line by its `<` signs, so MUELLER that's copied out by hand is taken as printed.

**A marriage or a divorce** is offered whenever the first name itself is at most misspelled, whatever became of the middle names. A different first name rules both out.

**Other choices.**

- A name is only cut off when the booking is full, at 24 letters or 20 of the surname. A missing ending is counted, and the page says why, if the booking is shorter or it's a title after the name that fills it. A cut has to leave four letters of the first name and of the surname.
- A nickname over the limit of three letters, or one of two surnames, takes a second ID in the booked name. Examples are BILL for William and GARCIA for García López.
- A marriage doesn't start the count again. Later changes still count from the name first booked, so they need the certificate again.
- If the original name can't be found, the interview waits for it. Without it, no letter is changed, no name is moved, and only middle names are taken as cut off.

Once the history has been answered, that answer and the original's fields stay on the page and can be edited, whatever the outcome and even with no passport, until the booked name is edited. A locked history stays locked, and is shown once a passport is typed.

Editing a booked name forgets every answer about that traveler. Editing the passport forgets the document and the date of birth, and keeps the history. Names are in Latin letters, up to 78 of them, and anything else is refused with a reason.

## Several travelers

4. **A passport never gets a name changed when it already fits another traveler who has its date of birth.**
5. **One traveler's document, date of birth or history never counts for another.**
6. **The total is the travelers' own fees plus one reissue at most,** whatever order they're listed or interviewed in.
7. **The shares add up to the total exactly,** and the summary and the call note give a traveler the same share.

A booking holds one to nine travelers, and each has their own interview under the rules above. A traveler with no passport typed is **Not checked**. One with neither name typed is ignored everywhere: they don't make it a booking of several, and they're left out of the summary, the note and the next call.

**The partner question** is answered once for everybody. Editing a booked name only forgets it on a booking of one. Pasting a list forgets it too, since that may be another booking.

**A pasted list** replaces the travelers, dropping the numbers and anything in round brackets. Each number such as `2.` starts a name, which may run on to the next line. A list with no numbers has a name on each line. More than nine names, a name that can't be read or a bracket without its pair refuses the whole list, with a reason.

**One passport, one seat.** Once a name can't be left alone, its passport is checked against every other traveler, checked or not. It clashes if it counts no letters against the other's booked name, or against the other's passport read as a booked name.

- Each clash asks whether that traveler is booked with this passport's date of birth, before any further question but the printed name. Any "Yes" ends the interview with **This passport is already on the booking**, and nothing is changed, charged or offered.
- A booking that matches as it stands may only be ruled out by its history, or by a different date of birth beside a joined initial. The clash is then asked about after those answers, and before a new booking is offered.
- The answer is forgotten when either traveler's booked name or passport is edited.
- While any booked name can't be read, an interview stops where it would ask about clashes, so only **No change is needed** can be given.

**The summary** has a total once somebody has an outcome and nobody is waiting, and only then can the call note be copied. Each traveler pays their own fee. The $50 reissue is charged once, on a line of its own, if any of them would pay it alone, and those travelers are never told that there's no charge. A reissue for formatting or for undoing a change stays free. New fares are listed apart from the total. At 1280 pixels wide and on a phone, a name of up to 24 letters only breaks at a space or after the slash.

**A share** is a traveler's own fee plus their part of the reissue, if that's charged. Once there's a total, everybody with an outcome has one, in the summary and in their part of the call note, even if it's $0. New fares are apart from the shares, and a booking of one has none.

- The reissue is divided evenly, in whole dollars, among the travelers whose names are changed on this call and who would pay it alone. Any dollars left over go one each to the earliest listed of them, so three pay $17, $17 and $16.
- A name that's only changed for its formatting, or to undo an earlier change, takes no part of it. Those are free, by rule 1 and the Policy sheet, and the caller is told that there's no charge.

**Next call on this booking** is offered once there's a total and some name changes. It carries every traveler forward in order with the partner answer, and clears the passports and the other answers. Every booked name is locked, and so is as much of each history as is known. So after **Changed before** with no original, only the original can still be typed. An unchanged traveler gains no earlier change. Nobody can be added, removed or pasted over.

**Undo** brings back the whole call as it was before a traveler was removed or the list was replaced, and says which call that is. What was typed since can be had again by undoing the Undo.

## What's proved

These hold for every pair of names, within three bounds that they all share.

- **They go by the page's own count of letters.** It isn't proved that what the page sets aside on a booking really is a title, a filler or an accent. If it takes real letters for a title, as with the SIR of NASIR, it counts too few, and no rule here stops the wrong traveler. The known cases are under Limits.
- **They start once the typed text has been read as letters,** and any titles have been dropped from the passport. That reading is only tested. So are handing each interview the right two names, and clearing the answers when a list is pasted or a new call begins.
- **Other travelers come first.** Unless a name is left alone, a clash or another traveler's unreadable name can hold up or replace the outcome that's given here.

### Formatting and the count

- **Formatting counts no letters.** That covers any mix of these kinds, as rules/formatting_spec.stet defines them, but not a name that's also a title, such as Lady.
  - Swapped fields, a name that's split before any word, or a last word at the end of the other field. The last part of a hyphenated surname may be at either end of the given names.
  - Any spacing, each accent dropped or spelled out, and middle names left out or written as separate initials. A suffix isn't a middle name.
  - One of the eleven titles from MR to SIR in front of a field, and another after it. The one in front may be joined to a first name or a single name, and the one after may be joined to the given names, or to the end of the line.
  - A cut, if the name and any title in front fill the field, and four letters are left of both the first name and the surname.
  - A filler, or a copy of the other field, in a field that has no name. The filler may be cut by the end of the line, and a title may follow either.
- **Formatting is free.** If no letter is counted, there's no fee. A booking that was never changed is then left alone or has its names moved, unless it has a joined initial and the date of birth differs. One that was changed can still be refused after a check against its original, which means a new fare.
- **A move or a cut waits for the history.** Until the original name is known, no booking is changed. It's only left alone if it has the passport's whole name, apart from middle names and an accent's extra letter, such as the E of MUELLER.
- **Formatting asks little.** On a booking that was never changed, it only asks about earlier changes for a move or a cut, and about the date of birth for a joined initial.
- **The count misses no letter.** Every letter of both names is matched, counted or set aside, and only the passport's whole words are moved, or the last part of its hyphenated surname. A letter of its first name or surname is only set aside if it's an accent's extra letter, or was cut from a full field.
- **Each field gets the lowest count that the line-up allows.** It allows a swap across an accent, so BJRON is one letter from Björn. The count can still be too high for a misspelling that's mixed with other formatting, as under Limits. Whether a misspelled name is taken as cut, and which order of its words is chosen, are only tested.

### Who gets the booking

- **TOM can't be respelled as ANN.** A misspelling is at most three counted letters from the name first booked. That name has to have at least half of the passport's first name and half of its surname, leaving aside what formatting explains.
- **A marriage or a divorce keeps the first name.** The name first booked has to have at least half of it. Its field has to be within three letters, once any words at the end and a missing suffix are set aside.
- **Small corrections never add up.** Once a traveler's original name is known, no run of passports, answers and next calls can change their booking by more than a misspelling of it, without a document and the same date of birth. After **Next call on this booking**, that holds whatever is entered. Before it, retyping the booked name or its history, or pasting a list, starts the count again.
- **Nor do they add up to a match.** After **Next call on this booking**, a name that was changed with no document is only left alone for a passport that's at most a misspelling of its original. A change is only remembered as documented if that traveler showed a document. On a new call, the same limit holds for a booking that's at most a misspelling of its original, read with the passport's hyphens. That a corrected booking is still seen as so close, once it's entered and read again, is only tested.
- **A letter that's counted between the booking and the passport needs the same date of birth,** even to undo an earlier change.
- **So does a joined initial,** or initials that are run together, if the outcome relies on them. A name that was cut off after its first letter isn't an initial. Which of two equally good line-ups is chosen, and that initials are only taken in order, are only tested.
- **Every correction lists the passport's photo page as proof,** even one that undoes an earlier change.
- **A pasted passport line can only confirm a name.** That's any passport typed with a `<`. It never leads to a fee, a correction or a refusal over the name. If it differs from the booking by a counted letter, the page only asks for the printed name.
- **No caller inherits a date of birth or a document.** Each is forgotten on a next call, and when that traveler's booked name or passport is edited.

### The outcome

- **The name to enter is the passport's,** field by field and in order, with FNU beside a single name. A correction may leave out some or all of a middle name, but a new name or a new booking doesn't. Whether Ü is entered as U or UE is only tested.
- **The readback** says each of those letters once and in order, apart from the FNU, with a word that begins with it.
- **The fees are the Policy sheet's.** A repeat correction is $25, a documented change is $30, and a partner flight adds $50 to a spelling correction or a documented change. Nothing else is charged, so undoing a change is free. The fee that's shown is that sum, less the reissue for one of several travelers. Telling a repeat from a first correction is only tested, except that a booking that was never changed pays no repeat fee.
- **A first misspelling is corrected for nothing,** if the date of birth matches, there's no partner flight, and the passport isn't a pasted line.
- **An answered history stays among the questions,** with the original after "Changed before", unless it's locked. That the page draws them, and that the field keeps the focus, is only tested.
- **The interview can always be finished,** for a single name as for any other. It asks at most five questions and one for each clash, and only waits for a missing answer, the printed name in place of a pasted line, or another traveler's booked name that can't be read. Its rules always end, and can't crash short of running out of stack.

### Several travelers

- **One traveler's answers never count for another.** An interview takes its history, document and date of birth from that traveler alone. Nothing that's entered for one traveler changes what was entered for another.
- **One passport, one seat.** No name is changed and no new booking is offered until every other booked name can be read, and there's a "No" for each traveler whom the passport fits with no letter counted. That "No" is forgotten on a next call, and when either traveler's names are edited. "Already on the booking" needs a "Yes", costs nothing and has no name to enter. That it names the right traveler, and the order of the questions, are only tested.
- **The total is the travelers' own fees, and $50 once if any of them would pay it alone.** There's a total exactly when somebody has an outcome, and so does everybody with a passport typed. It's the same for any order of those outcomes. That the outcomes themselves don't depend on the order is only tested.
- **The shares add up to the total exactly.** Everybody with an outcome has one, and nobody else does. It's their own fee, plus an even part of the $50 if they would pay it alone, with the dollars left over going to the earliest listed. No share is negative or more than that traveler would pay alone, so formatting and undoing a change have a share of $0. That the summary and the call note show each traveler's own share, and that a booking of one shows none, is only tested.
- **Next call loses nobody,** apart from a traveler with neither name typed. It keeps each known original and the partner answer, and clears the passports and the other answers. Nobody can then be added. The order, and that nobody can be removed, are only tested.
- **A pasted list is only taken with one to nine names that can all be read.** How it's split into names is only tested.

## What's only tested

The rules are tested by examples, and against a separate model of the booking system, on both familiar and made-up names.

- **Reading the typed text,** including how each accent is spelled, which titles and fillers are dropped from a passport, and which of its words are suffixes. That every letter comes out from A to Z is also checked at run time.
- **The rest of formatting.** That's the titles from CAPT to INF, several titles in a row, a title that's joined to a middle name in front of the surname, a title or a repeat that's cut short, a filler after a title, a word that's only last because a middle name was left out, and joined initials counting as no change.
- **That only titles, fillers and accents are set aside on a booking,** and so that letters on the front of a surname are counted.
- **That a fair caller is recognized.** It's proved that a misspelling or a marriage is only accepted within the limits above, but only tested that an ordinary one is.
- **That an accent never raises the count,** and that the count is that of the accent's nearest spelling.
- **That the next call leaves a changed name alone** for the same passport.
- **Which corrections are repeats.** That's both that a second correction is charged, and that an earlier fix to the formatting doesn't use up the free one. The proof of the fees uses the same test for a repeat as the page does.
- **The rest of the outcome.** That's the wording, the summary's rows and its list of new fares, the call note, any proof but the photo page, the spaces in the name to enter, whether it keeps a middle name, and which letters are stressed.
- **The page itself,** which is what it draws, that each control sends the right input to the form, that the next call shows the new name and its lock, and Undo, which can itself be undone. Page tests read back the tiles, counts, fees and readback, play every sample call, and take nine travelers through by keyboard and at a phone's width. They also measure that the summary splits no word of up to 24 letters, at 1280 pixels and on phones down to 320.

## The code

| In site/src | What it has |
|-|-|
| rules/name, latin | Typed text, read as letters from A to Z |
| rules/excuses, lineup, compare | What formatting can explain, the line-up of one field, and the best arrangement of words |
| rules/first_name | Whether the first name is the same one, whatever the middle names are |
| rules/interview, booking, policy, ticket | The questions and the ruling |
| rules/lineup_spec, compare_spec, formatting_spec | The definitions that the claims use |
| rules/formatting_proof, repeat_calls | Proofs, which the page never runs |
| rules/columns, advice, readback, call_note | What the page shows and says |
| rules/form, party, desk | The call in progress: one traveler, everybody on the booking with their clashes, and Undo |
| rules/name_list, bill | The pasted list, and the total with its shares |
| app, views/ | The markup, each view with its own styles |

It uses Stet's look, icons, dialog, toasts and tabs, and extra/data_table for the summary. It leaves extra/diff_view, which marks whole lines and words, since a line-up needs single letters and the reason for each. The Policy sheet's five fixed fees are a plain list.
